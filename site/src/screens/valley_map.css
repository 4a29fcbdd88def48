.map { --route: light-dark(#a85a12, #f0b062); display: block; width: 100%; height: auto; border-radius: calc(var(--radius) * 1.6); background: light-dark(#eeecd9, #22251e) }
text { text-anchor: middle }

.hill { fill: light-dark(#dde5c8, #283122) }
.flood { fill: light-dark(#c6e1e4, #1c3a41) }
.river { fill: none; stroke: light-dark(#8fc1cb, #2c5c68); stroke-width: 13 }
.district { fill: light-dark(#33636e, #93c3ce); font: italic 15px var(--font-heading) }

.ground { fill: var(--card); stroke: var(--primary-text); stroke-width: 2 }
.site text { fill: var(--foreground); font: 600 18px var(--font-heading) }
.resident { fill: var(--primary-text) }
.resident.young { fill: var(--card); stroke: var(--child); stroke-width: 3 }

.route path { fill: none; stroke: var(--route); stroke-width: 2.5; stroke-dasharray: 7 5 }
.route circle, marker path { fill: var(--route) }
.route text { fill: var(--card); font-size: 13px; font-weight: 700 }
