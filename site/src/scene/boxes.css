.reach { fill: none; stroke: white; stroke-width: 4; stroke-linecap: round; stroke-linejoin: round; }
