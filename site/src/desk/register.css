.register { grid-area: register; padding: .6rem .8rem; border-radius: 6px; background: var(--paper); color: var(--ink); box-shadow: var(--lifted) }
header { display: flex; flex-wrap: wrap; align-items: center; justify-content: space-between; margin-bottom: .3rem }
h2 { font-size: 1.1rem }
.legend { display: flex; align-items: center; gap: .3rem; font-size: .85rem }
.legend .cell { width: 1.2rem; margin-left: .4rem }

.line { --face: 1.35rem; display: grid; grid-template-columns: 7.8rem; grid-auto-columns: minmax(0, 1fr); grid-auto-flow: column; align-items: center; gap: 2px; padding-block: 1px; font-size: .85rem }
.line span { display: flex; align-items: center; gap: .3rem; white-space: nowrap }
.line b { border-radius: 3px; text-align: center }
.now { background: var(--gold) }
.limits { margin-top: .2rem; border-top: 1px solid var(--rule) }

.cell { height: .95rem; border-radius: 3px; background: #2e24330d }
.visa { border: 1.5px dashed #6c8f45; background: none }
.present { background: #8fba62 }
.wintry .present { background: #7fa6cf }
.overlap .cell.present { background: #b9ab94 }
.overlap .cell.marked { background: var(--tone) }
