@import "stet/look";

@palette { color: #9a4f1c; gray: warm }

:root {
  --tag-height: 1.35rem;
  --timber: light-dark(#ecd3a5, #54412a);
  --timber-edge: light-dark(#b08a52, #94764d);
  --joint: light-dark(#7a5a33, #c9ab7f);
}

.plumbing { --trade: light-dark(#14619e, #7cc0f5) }
.electrical { --trade: light-dark(#8334a8, #dba4f5) }

/* Names often differ only at their ends, so text takes more lines, and is never cut short. */
h1, h2, p, .list li > div, .list small, .data-table td, .table-choices label,
select, [role=option], [role=alert], [role=tooltip] { white-space: normal; overflow-wrap: anywhere }
.table-sort, .table-sort span { white-space: normal; overflow-wrap: break-word; text-align: inherit }
.table-sort, select { height: auto }
.data-table table { min-width: 0 }

.error-page { max-width: 36rem; margin-inline: auto; padding: 10vh 1rem }
.account-link { text-decoration: none }
.short-form { max-width: 28rem }
.fields { display: grid; align-items: start; gap: 1rem; grid-template-columns: repeat(auto-fill, minmax(min(12rem, 45%), 1fr)) }
.fields > button { place-self: end start }
.full-form { max-width: none }
.unit { padding-inline: 0.2rem 0.5rem; color: var(--muted-foreground) }
[role=combobox] { width: 100% }

.verdict { --gap: 0.5rem }
.finding { display: flex; gap: 0.4rem; font-size: 0.9rem }
.finding svg { flex: none; margin-top: 0.15rem }
.steps { --gap: 0.3rem }
.steps:empty { display: none }

.sign-in { width: 100%; max-width: 24rem; margin-inline: auto }
.signed-out { visibility: hidden }
.sign-in-again { width: 26rem; border: 0; background: none; box-shadow: none }
.sign-in-again[open] { display: grid; gap: 1rem }
.sign-in-again > .row { order: -1 }
.sign-in-again::backdrop { background: var(--background) }
fieldset[name=code] { display: contents }

@media print { .shell > header { display: none } }
