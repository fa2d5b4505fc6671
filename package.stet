stet 55 sha384:26ddffcae810c9e652173bd82c143449b901fbec22662ef3d37be99e9c436ea6b13803723d2f2c6d0cbd96cded67af8a

// What the player can know, and the detective who vets a case. A folder with an entry can't import
// the rest of the program, so nothing in it can see the truth of a case.
folder src/evidence trusted

// All that this program may access. If its code needs more, stet check says what to add.
limits src/main.stet
  may edit $HOME/.local/state/manor, $XDG_STATE_HOME/manor
  may run nothing
