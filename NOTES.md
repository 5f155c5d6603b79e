# Notes

## Open questions
- **What do the real files look like?** SPEC.md gives no format. We assume `key = value` lines with
  `#` comments, in `COUNTRY.conf`, `COUNTRY/CITY.conf` and `COUNTRY/CITY/ZONE.conf`, and a pin that
  is written `@pin` in a comment.
- **Can a file unset what it inherits?** We assume not. So a value is never lifted above a zone that
  leaves the setting unset, however many lines that would save.
- **Does anything read a city's or a country's settings directly?** We assume not: only zones keep
  their effective settings. To be safe, a city or a country with nothing below it counts as a zone.

## Rules that always hold
1. Every zone has the same settings afterward, and a setting that was unset is still unset.
2. A pinned line stays in its file as I wrote it, even if it's redundant.
3. A setting is left alone unless rearranging it takes strictly fewer lines.
4. No comment is lost, and a setting's comments go where the setting goes.
5. A run that is killed or fails halfway changes no zone's settings.
6. The lines that the report says were saved are the lines that were saved.
7. Nothing is written unless I ask for it, and every file was understood.
