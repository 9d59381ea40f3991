.pot { flex: none; width: var(--pot-size, 3.5rem); height: var(--pot-size, 3.5rem); stroke-width: 1.5; stroke-linejoin: round; stroke-linecap: round }
.stage-raw { fill: #b9ad9f; stroke: #7c7063 }
.stage-bisqued { fill: #f0c3a4; stroke: #b4744a }
.stage-glazed { fill: #c6dbec; stroke: #5f89ad }
.stage-finished { fill: #58a58c; stroke: #27705b }
