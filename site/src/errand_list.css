.errands { display: grid; gap: 0.6rem; margin: 0; padding: 0; list-style: none }
.errands li { display: flex; align-items: center; gap: 0.6rem }
.errands p { flex: 1; margin: 0; line-height: 1.3 }

.tag {
  display: flex;
  flex: none;
  align-items: center;
  justify-content: center;
  gap: 0.2rem;
  width: 2.8rem;
  height: 1.7rem;
  border-radius: 1rem;
  background: var(--errand);
  color: var(--on-errand);
  font-weight: 700;
}
