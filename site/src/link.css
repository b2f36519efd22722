.address { padding: .5rem .7rem; border: 1px dashed var(--rule); font-weight: bold; overflow-wrap: anywhere; user-select: all }
