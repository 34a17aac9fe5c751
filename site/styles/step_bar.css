.step-bar { display: flex; flex-wrap: wrap; align-items: center; gap: 0.5rem 0.75rem; min-height: 2.75rem; padding: 0 0.5rem }
.step-bar p { margin: 0 }
.step-bar .row { --gap: 0.35rem }
.step-bar .hint { display: flex; flex: 1; align-items: center; justify-content: center; gap: 0.5rem }
.step-facts { flex: 1 1 16rem; overflow-wrap: anywhere }
.start-form { display: flex; flex-flow: row wrap; align-items: center; gap: 0.35rem }
.start-form > * { width: auto; height: 2rem; min-height: 0; padding-block: 0 }
.step-bar button { height: 2rem }
