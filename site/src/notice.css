.alert { display: flex; align-items: center; justify-content: space-between; gap: 0.8rem; margin: 0; padding: 0.4rem 1rem; border-radius: 0; }
.notices { position: relative; z-index: 1; }
.pinned { position: sticky; top: 0; }
p { margin: 0; }
button { flex: none; }

/* It lies over the header and takes no room, since it may come in the middle of a drag. */
#unsaved { position: absolute; top: 100%; left: 0; max-width: min(20rem, 100% - 0.6rem); margin: 0.3rem; padding: 0.2rem 0.4rem 0.2rem 0.7rem; border-radius: var(--radius); line-height: 1.3; }

/* Here there's room for it beside the title. */
@media (min-width: 80rem) {
  #unsaved { left: calc(50% - 17rem); }
}
