.shelf, ul { display: grid; gap: 0.5rem }
ul { margin: 0; padding: 0; list-style: none }
header { display: flex; flex-wrap: wrap; align-items: baseline; justify-content: space-between; gap: 0 1rem }

li.paper {
  display: flex;
  align-items: center;
  justify-content: space-between;
  gap: 1rem;
  margin: 0;
  padding-block: 0.75rem;
  box-shadow: none;
}

button { flex: none }
.business { display: grid; gap: 0.15rem }
.wording { font-size: 1.1rem }
