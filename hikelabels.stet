// Places the names of peaks and trails on a hiking map.
