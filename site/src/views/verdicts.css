.flags { display: inline-flex; flex-wrap: wrap; gap: 0.375rem; }

.flag {
  display: inline-flex;
  align-items: center;
  gap: 0.2rem;
  padding: 0.15rem 0.55rem 0.15rem 0.4rem;
  border: 1.5px solid currentColor;
  border-radius: 0.3rem;
  background: var(--card);
  font-size: 0.72rem;
  font-weight: 700;
  letter-spacing: 0.06em;
  text-transform: uppercase;
}

.deserved { border-color: var(--success); background: var(--success); color: var(--card); }
.undeserved { color: var(--destructive); }
.missed { border-style: dashed; color: var(--success); }
.left-up { padding-inline: 0.55rem; border-color: var(--destructive); background: var(--destructive); color: var(--card); }

.findings { display: grid; gap: 0.3rem; margin: 0; padding: 0; list-style: none; font-size: 0.875rem; }
.findings li { position: relative; margin: 0; padding-inline-start: 0.95rem; line-height: 1.4; }

.findings li::before {
  content: "";
  position: absolute;
  inset: 0.45em auto auto 0;
  width: 0.45rem;
  height: 0.45rem;
  border-radius: 50%;
  background: var(--input);
}

.findings .finding-good::before { background: var(--success-mark); }
.findings .finding-bad::before { background: var(--hidden-days); }
