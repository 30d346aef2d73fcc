// Imports every public module, so that the claim about who writes to the card covers them all.
import ./card
import ./cardfs
import ./simulated
