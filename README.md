# Diffuser Fouling Map

A command that forecasts how the diffusers of a wastewater aeration basin foul, and plans their cleaning. `examples/north-basin.json` shows how a basin is described.
