.picker { width: min(46rem, 100vw - 1.5rem); max-width: none; }

header { display: flex; align-items: center; gap: 0.75rem; margin-bottom: 0.75rem; }
.more + header { margin-top: 1.2rem; }
header h2 { margin: 0 auto 0 0; font-size: 1.4rem; }
header p { margin: 0; color: var(--muted-foreground); }

.lane { display: grid; grid-template-columns: repeat(auto-fill, minmax(min(9rem, 30%), 1fr)); gap: 0.3rem; }

.lot {
  display: grid;
  align-content: start;
  justify-items: center;
  gap: 0.15rem;
  padding: 0.4rem 0.2rem;
  border-radius: 10px;
  color: inherit;
  font-size: 0.85rem;
  line-height: 1.2;
  text-align: center;
  text-decoration: none;
}
.lot:hover, .lot[aria-current="true"] { background: var(--secondary); }

.lot > svg { width: min(100%, 7rem); stroke: #46301f; stroke-width: 1.5; stroke-linejoin: round; }
.front { fill: var(--paint); }
.roof { fill: #5d7187; }
.lawn { fill: #7fae63; stroke: none; }
text { fill: #46301f; stroke: none; font: 700 18px var(--font-heading); text-anchor: middle; }

.more, .yards { display: flex; flex-wrap: wrap; gap: 0.5rem; margin-top: 0.9rem; }
.more a, .yards a { flex: 1; }
