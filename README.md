# Pour poll
A UDP server that collects the votes of a foundry's furnace, mold and crane stations, and tells a display whether the pour is ready.
