.setup {
  --code-min-height: 16rem;
  --code-max-height: 50dvh;
  display: grid;
  grid-template-columns: minmax(0, 1fr);
  gap: 0.6rem;
  align-content: start;
  width: 100%;
  max-width: 54rem;
  margin-inline: auto;
  padding: 1.5rem 1rem 3rem;
}

.setup > :is(h1, p) { margin: 0 }
form { gap: 1rem; max-width: none; margin-top: 0.5rem }
form > strong { margin-bottom: -0.6rem; font-weight: 500 }
.names { display: grid; grid-template-columns: repeat(auto-fit, minmax(15rem, 1fr)); gap: 1rem }
