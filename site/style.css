@import "stet/look";

@palette { color: #9a4f1c; gray: warm }

:root {
  --timber: light-dark(#ecd3a5, #7a6040);
  --timber-edge: light-dark(#b08a52, #b3946a);
}

.account-link { text-decoration: none }
.short-form { max-width: 28rem }

.sign-in { width: 100%; max-width: 24rem; margin-inline: auto }
.signed-out { visibility: hidden }
.sign-in-again { width: 26rem; border: 0; background: none; box-shadow: none }
.sign-in-again[open] { display: grid; gap: 1rem }
.sign-in-again > .row { order: -1 }
.sign-in-again::backdrop { background: var(--background) }
fieldset[name=code] { display: contents }
