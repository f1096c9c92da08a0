.forecast { display: grid; gap: 0.4rem; }
.tally { margin: 0; padding: 0; font-size: 0.85rem; }
.tally li {
  display: flex;
  justify-content: space-between;
  gap: 1rem;
  margin: 0;
  padding: 0.15rem 0;
}
.tally b { white-space: nowrap; }
.tally .total {
  margin-top: 0.2rem;
  padding-top: 0.35rem;
  border-top: 1px solid var(--paper-rule);
  font-size: 1rem;
  font-weight: 700;
}
.total small { display: block; font-size: 0.75rem; font-weight: 400; }

.caution {
  margin: 0;
  padding: 0.4rem 0.6rem;
  border-radius: 0.4rem;
  background: #f8e3b3;
  color: #5f3d00;
  font-size: 0.82rem;
}

.risk { background: #f9d9cd; color: #7d2410; }
.idea { background: #d9ecdd; color: #1c4d33; }
