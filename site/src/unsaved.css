.unsaved { padding: .1rem .5rem; border-radius: var(--radius); background: var(--red); color: #fff; line-height: 1.15; text-align: center }
b, span { white-space: nowrap }
