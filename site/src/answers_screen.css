.answer-cards {
  display: grid;
  grid-template-columns: repeat(auto-fill, minmax(min(100%, 20rem), 1fr));
  gap: 1rem;
  padding: 0;
}
.answer-cards li {
  margin: 0;
  align-content: space-between;
  justify-content: stretch;
  overflow-wrap: anywhere;
}
.answer-cards h3 a { color: inherit; text-decoration: none }
.answer-cards h3 a:hover { text-decoration: underline }
.reminder { display: flex; align-items: center; justify-content: space-between; gap: 1rem }
