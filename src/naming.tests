fn with_patterns(patterns: [Str]) -> Naming {
  Naming { stem_patterns: patterns.filter_map(text => StemPattern.read(text)) }
}

test "a stem is what's left of a name without its endings" {
  naming = Naming {}
  expect naming.stem(each("LAB.ORU.1.hl7", "LAB.ORU.1.wrk", "LAB.ORU.1")) == "LAB.ORU.1"
  expect naming.stem(each("ORU_17", "ORU_17.hl7", "ORU_17.hl7.try2")) == "ORU_17"
  expect naming.stem("site.ORU_17.hl7") == "site.ORU_17"
  expect naming.stem(each("a", "a.hl7", "a.hl7.try120", "a.err3.retried")) == "a"
  expect naming.stem("lab.001.hl7") == "lab.001"
  expect naming.stem("LAB.A1.hl7") == "LAB"
  expect naming.stem(".lock.tmp") == ".lock"

  whole = each("a.hl7.3", "ORU_17.hl7.3", "a.", ".lock", "a.hl7x", "a.é", "")
  expect naming.stem(whole) == whole
}

test "the first pattern that fits gives the stem" {
  naming = with_patterns(["wrk_%.*", "20??????-%_try*"])
  expect naming.stem(each("wrk_é17.hl7.tmp", "20270108-é17_try2.hl7", "é17.hl7")) == "é17"
}

test "a pattern settles the names that the default can't" {
  naming = with_patterns(["%.hl7*"])
  expect naming.stem("LAB.A1.hl7") == "LAB.A1" and naming.stem(each("a.hl7", "a.hl7.3")) == "a"
}

test "a pattern has exactly one %" { expect StemPattern.read(each("", "*.hl7", "%_%")) is none }

test "a stem is always a piece of its name" (before: Text, after: Text, name: Text) {
  stem = with_patterns(["{before}%{after}", "*?%?"]).stem(name)
  expect name.contains(stem) and stem.is_empty() == name.is_empty()
}

test "hidden names are ignored, and so are those that fit a pattern" {
  naming = Naming { ignored: ["*.tmp"] }
  expect naming.ignores(each(".keep", "a.tmp")) and not naming.ignores("a.tmp.hl7")
}
