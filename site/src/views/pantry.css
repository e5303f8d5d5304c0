ul { display: grid; grid-template-columns: repeat(auto-fill, minmax(17rem, 1fr)); gap: 0 1.5rem; margin: 0; padding: 0 }

li {
  display: flex;
  align-items: center;
  gap: 0.55rem;
  margin: 0;
  padding: 0.3rem 0;
  border-top: 1px solid var(--edge);
  font-size: 0.8rem;
  line-height: 1.25;
}

svg { flex: none; width: 2.1rem }
small { display: block; font-size: 0.7rem; white-space: nowrap }
button { width: 4.4rem; padding-inline: 0; font-size: 0.75rem }

.dish { flex: 1 }
.step { color: var(--tone) }
.count { text-align: right }
.count small { color: var(--muted-foreground) }

.off svg { filter: grayscale(1); opacity: 0.4 }
.off .dish b { color: var(--bad); text-decoration: line-through }
