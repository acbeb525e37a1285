// The site's older Python module, legacy/abjad.py. old_site.py answers this port by calling it.
import glue

// The editor's table, as the old module has read it.
pub foreign type OldTable

pub port OldSite {
  strip_marks(text: Str) readonly -> Text

  OldTable.parse(text: Str) -> OldTable fails glue.LibraryError

  // Returns the old site's sum for each text. These are only compared, and never decide a match.
  OldTable.totals(self, texts: [Text]) readonly -> List<Size>
    guarded claim result.size == texts.size
}
