dialog h2 { font: 700 1.4rem var(--font-heading); overflow-wrap: anywhere }

.recipe-picker { width: min(44rem, 100vw - 1.5rem); max-width: none }
.recipes { display: grid; grid-template-columns: repeat(auto-fill, minmax(8.5rem, 1fr)); gap: 0.5rem }
.recipe { display: grid; justify-content: center; gap: 0; padding: 0.6rem; border: 1px solid var(--line); border-radius: 10px; text-align: center }
.recipe > span { font-size: 1.8rem }
.recipe:hover:enabled { background: var(--paper) }

.dish-editor { width: min(56rem, 100vw - 1.5rem); max-width: none }
.dish-title { display: grid; grid-template-columns: 4.5rem 1fr; gap: 0.5rem }
.add-step { align-self: start; justify-self: start }
.remove-button { margin-right: auto }

.step-fields { display: flex; flex: 1; flex-wrap: wrap; align-items: end; gap: 0.5rem; padding: 0.25rem 0 }
.step-fields label { gap: 0.15rem; margin: 0; font-size: 0.8rem }
.step-title { flex: 1 1 9rem }
.step-minutes { flex: 0 0 4.25rem }
.step-title input, .step-minutes input { width: 100%; min-width: 0 }
.step-fields .step-hands { gap: 0.4rem; padding-bottom: 0.4rem }
.step-fields > button { margin-left: auto }
.oven-fields { display: flex; flex: 1 0 100%; flex-wrap: wrap; gap: 0.5rem 1rem }
.oven-fields label { display: flex; align-items: center; gap: 0.5rem; color: var(--ember); white-space: nowrap }

.kitchen-fields, .away-times { display: grid; grid-template-columns: repeat(2, minmax(0, 1fr)); align-items: end; gap: 0.75rem }
