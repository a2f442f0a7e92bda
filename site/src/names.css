/* A box of its own is a paragraph of its own. A name can close a bare <bdi> early, with U+2069.
   The clip stops a pile of accents from covering other lines. */
.person-name {
  display: inline-block;
  max-width: 20em;
  overflow: clip;
  overflow-clip-margin: 0.25em;
  overflow-wrap: anywhere;
  text-decoration: inherit;
  text-overflow: ellipsis;
}
