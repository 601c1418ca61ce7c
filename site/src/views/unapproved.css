.unapproved, ul { display: grid; gap: 0.5rem }
ul { margin: 0; padding: 0; list-style: none }
header { display: flex; flex-wrap: wrap; align-items: baseline; justify-content: space-between; gap: 0 1rem }

li.paper {
  display: flex;
  align-items: center;
  justify-content: space-between;
  gap: 1rem;
  margin: 0;
  padding-block: 0.5rem;
  box-shadow: none;
}

button:not(.link) { flex: none }
.link { text-align: start; white-space: normal }
.fold { justify-self: start }
