.inspector { display: flex; flex-wrap: wrap; align-items: center; gap: 0 .8rem; font-size: .8rem; }
.number-field { display: flex; align-items: center; gap: .35rem; font-size: inherit; font-weight: 400; white-space: nowrap; }
input { width: 4.4rem; height: 1.7rem; min-height: 0; padding: 0 .4rem; font-size: inherit; text-align: end; }
input:invalid { border-color: var(--destructive); }
