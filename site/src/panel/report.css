.report { padding: .55rem .8rem; border: 1px solid var(--rule); border-radius: var(--radius); background: #efe7d0 }
.roll { display: flex; flex-wrap: wrap; align-items: baseline; gap: 0 .9rem }
.roll i { margin-inline-end: auto; font: italic 1.05rem var(--font-heading) }
ul { padding: 0; list-style: none; font-size: .82rem }
li { margin: .15rem 0 0 }
