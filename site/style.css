@import "stet/look";

@palette { color: #27548a; gray: warm }

:root {
  --wall: light-dark(#e9e1d5, #35302a);
  --masonry: light-dark(#6b5f51, #857868);
}

/* Signing in */
.lobby { padding-top: 8vh }
.lobby > .brand { display: flex; gap: .5rem; align-items: center; justify-content: center; font-size: 1.4rem; font-weight: 650; text-decoration: none }
.sign-in { width: 100%; max-width: 24rem; margin-inline: auto }
.signed-out { visibility: hidden }
.sign-in-again { width: 26rem; border: 0; background: none; box-shadow: none }
.sign-in-again[open] { display: grid; gap: 1rem }
.sign-in-again > .row { order: -1 }
.sign-in-again::backdrop { background: var(--background) }
fieldset[name=code] { display: contents }

/* The frame and forms */
.account-link { display: flex; gap: .5rem; align-items: center; color: inherit; text-decoration: none }
.short-form { max-width: 28rem }
.pair { display: grid; grid-template-columns: 1fr 1fr; gap: 1rem }

/* The building from the side */
.facade { --slot-width: 4.75rem; --slot-height: 4.5rem; overflow-x: auto; padding: .25rem 0 }
.storeys { width: fit-content; min-width: min-content; margin-inline: auto; padding-inline-end: 1.75rem; border-bottom: 5px solid var(--masonry) }
.storey { display: flex }
.floor-number { flex: none; width: 1.75rem; align-self: center; color: var(--muted-foreground); font-size: .8rem; text-align: center }
.slot { position: relative; display: grid; width: 7rem; min-width: var(--slot-width); height: var(--slot-height); padding: 6px; background: var(--wall) }
.storey:first-child .slot { box-shadow: 0 -6px 0 var(--masonry); margin-top: 6px }
.storeys { max-width: 100% }
.unit { display: grid; place-content: center; justify-items: center; gap: 1px; min-width: 0; overflow: hidden; border: 1px solid var(--border); border-radius: 4px; background: var(--card); color: var(--foreground); line-height: 1.15; text-align: center; text-decoration: none }

.blueprint .slot:has(.vacancy) { background: none }
.blueprint .storey:first-child .slot { box-shadow: none }
.vacancy { display: grid; place-content: center; border: 1px dashed var(--input); border-radius: 4px; color: var(--muted-foreground); opacity: .6 }
.vacancy:hover, .vacancy:focus-visible { background: var(--accent); opacity: 1 }

/* Tables */
.two-lines { display: grid; line-height: 1.3 }
.two-lines small { color: var(--muted-foreground); font-weight: normal }
