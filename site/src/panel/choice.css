.choice {
  display: flex;
  align-items: center;
  gap: .6rem;
  width: 100%;
  padding: .4rem .75rem .4rem .5rem;
  border: 1px solid var(--rule);
  border-radius: var(--radius);
  background: var(--plate);
  text-align: start;
  cursor: pointer;
}

.choice.pointed { border-color: var(--primary); background: #fff }
.name { flex: 1 }
.name small { color: var(--muted-foreground); white-space: nowrap }
.effect { font-size: .85rem; text-align: end; color: var(--muted-foreground) }
