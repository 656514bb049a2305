.settings { display: grid; gap: 2rem; max-width: 40rem }
.settings section { display: grid; gap: 0.6rem }
.settings section > *, .settings section { margin: 0 }
.settings header { display: flex; align-items: center; justify-content: space-between }
.forms { display: flex; flex-wrap: wrap; gap: 0.3rem }
