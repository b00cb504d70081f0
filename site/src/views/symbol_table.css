header { display: flex; flex-wrap: wrap; align-items: center; gap: 0.5rem; }
header > div { flex: 1 1 20rem; }

.symbols { max-height: 30rem; }

select { width: 100%; border-color: transparent; background-color: transparent; box-shadow: none; color: var(--muted-foreground); }
select.particular { background-color: color-mix(in oklab, var(--track) 28%, var(--card)); color: var(--foreground); }

input { width: 4rem; padding-block: 0; border-color: var(--border); font-size: 1.3rem; text-align: center; }
input::placeholder { opacity: 0.5; }
.in-use { box-shadow: 0 0 0 2px var(--primary-text); }

.buttons { display: flex; }
