.message { display: grid; flex: none; align-content: start; gap: 0.8rem; min-height: 9.5rem; font-size: 1rem }
.message button { min-height: 2.75rem; font-size: 1rem }
.message h3 { display: flex; align-items: center; justify-content: space-between; margin-bottom: 0.25rem; font: italic 500 1.4rem/1.3 var(--font-heading) }
.won h3, .notice { color: var(--gold) }
.lost h3, [role="alert"]:not(.notice) { color: #ff9d84 }
.address { font: 0.8rem/1.5 monospace; word-break: break-all; user-select: all }

@media (max-aspect-ratio: 1/1), (max-width: 36rem), (max-height: 38rem) {
  .message { min-height: 4.5rem; font-size: 0.95rem }
}
