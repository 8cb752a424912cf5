.year { display: grid; grid-template-columns: minmax(0, 1fr); gap: 0.6rem; padding: 0.9rem 1.1rem; outline: 0 }
header, .under-rows { display: flex; flex-wrap: wrap; gap: 0.5rem; align-items: center; justify-content: space-between }
label { display: flex; gap: 0.4rem; align-items: center; font-weight: 400 }
input { width: 3.5rem; min-width: 0 }

/* A select never shrinks, since that cuts its words short. If three don't fit on a line, they wrap. */
select { flex: 1 0 auto; width: auto; padding-inline: 0.5rem 1.5rem; font-weight: 400 }

.morning { display: grid; gap: 0.35rem; width: 18rem; max-width: 100%; padding-block: 0.3rem }
.controls { display: flex; gap: 0.25rem; align-items: center; min-width: 0 }
.controls:has(select) { flex-wrap: wrap }
.controls label { margin-inline-end: auto }
[aria-current=true] { box-shadow: inset 0 0 0 1.5px var(--primary) }

/* Here the browser draws its own arrow, and leaves room for it. */
@media (forced-colors: active) {
  select { padding-inline: 0.25rem 0 }
}

@media (max-width: 22rem) {
  .year { padding-inline: 0.5rem }
  .morning { width: auto }
}
