# hikelabels

Finds readable positions for peak and trail names on a crowded hiking map. See SPEC.md.
