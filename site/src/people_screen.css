/* On a phone the buttons go underneath, and leave the row to the address. */
.person { flex-basis: 16rem }
