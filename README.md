# passages
A Stet package that finds which parts of a new document already exist in an archive, and who had them first. SPEC.md describes it.
