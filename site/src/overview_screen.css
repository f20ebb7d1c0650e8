.first-steps {
  display: grid;
  grid-template-columns: repeat(auto-fit, minmax(14rem, 1fr));
  gap: 1rem;
  padding: 0;
}
.first-steps li { display: grid; margin: 0; counter-increment: step }
.first-steps a { display: block; color: inherit; font-size: 1.1rem; text-decoration: none }
.first-steps a:hover { border-color: var(--primary) }
.first-steps a::before {
  content: counter(step);
  display: block;
  color: var(--primary-text);
  font-size: 2.5rem;
  font-weight: 700;
}
