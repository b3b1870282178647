.notices { order: 2; display: grid; flex-basis: 100%; gap: .4rem; }
.notices:empty { display: none; }
.unread { display: flex; flex-wrap: wrap; align-items: center; gap: .4rem; padding-block: .4rem; }
p { flex: 1 1 16rem; margin: 0; }
