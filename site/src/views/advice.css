.advice { display: flex; flex: 1; align-items: center; justify-content: center; gap: .45rem; min-width: 0; margin: 0; white-space: nowrap; }
.advice span { overflow: hidden; color: var(--muted-foreground); text-overflow: ellipsis; }

/* Its height is fixed, so that new words don't move the map during a drag. */
@media (width < 72rem) {
  .advice { order: 1; flex: 0 0 100%; justify-content: start; height: 1.7rem; font-size: .8rem; }
}

@media (width < 40rem) {
  .advice { flex-wrap: wrap; align-content: center; gap: 0 .45rem; height: 2.6rem; padding-inline: .4rem; }
}
