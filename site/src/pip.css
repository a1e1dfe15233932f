.pip { stroke: #3a2f55; stroke-width: 1; stroke-linecap: round; stroke-linejoin: round }

.limb { fill: none; stroke-width: 2.4 }
.dress { fill: #e2483d }
.apron { fill: white; stroke: none }
.hair { fill: #4b3040 }
.skin { fill: #f3c39b; stroke: none }
.eyes { stroke-width: 2 }
.mouth, .string { fill: none }
.silver { fill: #e9eef7 }
.pancake { fill: #f0b65a; stroke: #a8661f }
.balloon { fill: var(--gold) }
