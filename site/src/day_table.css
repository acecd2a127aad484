section { display: grid; grid-template-columns: repeat(2, minmax(0, 1fr)); gap: 0.7rem 3.2rem }
b { color: var(--lane); overflow-wrap: anywhere }

#least { margin: 0.7rem 0 0 }

@media (max-width: 60rem) {
  section { grid-template-columns: minmax(0, 1fr) }
}
