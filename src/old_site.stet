// The site's older Python module, legacy/abjad.py. old_site.py answers this port by calling it.

pub port OldSite {
  strip_marks(text: Str) readonly -> Text
}
