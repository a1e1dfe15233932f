.cat { --fur: #f5a04a }
.rabbit { --fur: #f4eef2 }
.bear { --fur: #b07c55 }
.owl { --fur: #8e86c4 }

.fur { fill: var(--fur); stroke: #4a3b55; stroke-width: 0.9; stroke-linejoin: round }
.pale { fill: #fff8ee }
.beak { fill: #f7b32b }
.dot { fill: #33284a }
.line { fill: none; stroke: #33284a; stroke-width: 1; stroke-linecap: round }
