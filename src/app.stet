// The state of the interface.
import ./dealer { CaseId }
import ./desk { Desk }
import ./inquiry { Inquiry }

pub data App { desk: Desk }

pub fn App.new(id: CaseId) -> App { App { desk: Desk.new(id, Inquiry.new(dealer.deal(id))) } }
