import ./sketches { font_with, latin1_cells }

test "a character set is read from the properties, or else from the name" {
  expect foreign_charset(font_with("Plain", [])) is none
  expect foreign_charset(font_with(latin1_cells, [])) is none
  expect foreign_charset(font_with(latin1_cells + "5", [])) == "iso8859-15"
  koi8 = font_with(latin1_cells, [`CHARSET_REGISTRY "KOI8"`, `CHARSET_ENCODING "R"`])
  expect foreign_charset(koi8) == "KOI8-R"
}

fn charset_by_name(name: Str) -> Text? { foreign_charset(font_with(name, [])) }

test charset_by_name {
  "lat2-12"                         => none
  "-a-b-c-d-e--1-2-3-4-C-KOI8-R"    => none
  "a-a-b-c-d-e--1-2-3-4-C-5-KOI8-R" => none
  "-a-b-c-d-e--1-2-3-4-C-5-KOI8-R"  => "KOI8-R"
  "-a-b-c-d-e--1-2-3-4-C-5--R"      => none
}

test "a registry with no encoding beside it takes the name's" {
  expect foreign_charset(font_with(latin1_cells, [`CHARSET_REGISTRY "ISO8859"`])) is none
  expect foreign_charset(font_with("Plain", [`CHARSET_REGISTRY "ISO8859"`])) == "ISO8859-"
}

test "an empty registry names no set, but a bare ISO does" {
  encoding = `CHARSET_ENCODING "8859-2"`
  expect foreign_charset(font_with("Plain", [`CHARSET_REGISTRY ""`, encoding])) is none
  expect foreign_charset(font_with("Plain", [`CHARSET_REGISTRY "ISO"`, encoding])) == "ISO-8859-2"
}
