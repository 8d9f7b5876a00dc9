// Her own words, as a note quotes them. Notes are worded from a QuotedWeb, whose texts can only be
// read with the marks that keep them in place, so a sentence that forgets those doesn't compile.
import ./countries { Country, country_named }
import ./direction { kept_in_place }
import ./link { Link, LinkId, MeaningId }
import ./names { Names }
import ./relation { Relation }
import ./web { Web }

pub type Quote { words: Str }

fn unless_blank(words: Str) -> Quote? {
  if words.is_blank() { none } else { Quote { words } }
}

pub fn Quote.text(self) -> Text { kept_in_place(@words) }

// The words as the end of a sentence.
pub fn Quote.with_full_stop(self) -> Text {
  has_one = [".", "?", "!"].any(stop => @words.ends_with(stop))
  if has_one { @text() } else { "{@text()}." }
}

pub fn Quote.as_country(self) -> Country? { country_named(@words) }

pub data QuotedMeaning {
  term: Quote,
  country: Quote,
  sense: Int?,
  source: Quote,
  definition: Quote?,
}

pub data QuotedLink {
  from: MeaningId,
  relation: Relation,
  to: MeaningId,
  source: Quote,
  remark: Quote?,
  reason: Quote?,
}

pub fn QuotedLink.new(link: Link) -> QuotedLink {
  claim result.from == link.from and result.relation == link.relation and result.to == link.to

  QuotedLink {
    from: link.from,
    relation: link.relation,
    to: link.to,
    source: Quote { words: link.source },
    remark: unless_blank(link.remark),
    reason: if link.reason is some(words) { Quote { words } } else { none },
  }
}

pub type QuotedWeb { web: read Web, names: read Names }

pub fn QuotedWeb.new(web: Web, names: Names) -> QuotedWeb { QuotedWeb { web, names } }

pub fn QuotedWeb.link(self, id: LinkId) -> QuotedLink { QuotedLink(@web.link(id)) }

pub fn QuotedWeb.meaning(self, id: MeaningId) -> QuotedMeaning {
  meaning = @web.meaning(id)
  QuotedMeaning {
    term: Quote { words: meaning.term },
    country: Quote { words: meaning.country },
    sense: @names[id].sense,
    source: Quote { words: meaning.source },
    definition: unless_blank(meaning.definition),
  }
}
