import ./samples { code_of, for_words }

fn sites_of(source: Str) -> List<Site> {
  code = code_of(source)
  find(code, accesses.find(code), Nest(code))
}

test "only a stretch that has both loads and stores is a site" {
  found = sites_of("load r1, [0] / jmp put / put: store r1, [0] / jmp go / go: {for_words(0, 1)}")
  expect found.map(site => site.stretch) == [Stretch { first: 4, end: 7 }]
}

test "the wide view takes in all of a small program, and the near one only a margin" {
  work = for_words(0, 300, "add r2, r2, #")
  [site] = sites_of("{work} / jmp go / go: {for_words(0, 1)} / jmp on / on: {work}")
    else panic("there's one site")
  expect site.near == View { first: 201, end: 404 } and site.wide == View { first: 0, end: 606 }
}
