# Notes

## Open questions about the spec
- **Which files does she supply?** The spec names no formats. We take an Esri ASCII grid in metres
  and GeoJSON polygons, which GIS programs export.
- **What is level ground?** We take it to be a cell whose known neighbors, of the eight around it,
  all have its height. So the outermost cells of a lake are shaded as its shore. Otherwise a cliff
  between two terraces would have no cell to be drawn in.

## Rules that must always hold
1. The light never swings farther from its main direction than I allow.
2. A missing height stays marked, and nothing else looks like that mark.
3. Missing heights never create false cliffs.
4. All level ground at one height and of one cover gets exactly the same color.
5. Smoothing leaves my cliffs and glaciers crisp.
6. A main ridge that runs toward the light still shows.
7. My input files are never overwritten.
