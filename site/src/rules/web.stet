// All that passes between the site and a crawler.

// Stands for a page's text. A crawler can only compare two, since the claims of Crawl.advance
// keep it from making one or counting its edits.
pub type Revision { edits: Int }

pub fn Revision.new(edits: Int) -> Revision { Revision { edits } }

pub fn Revision.edit_count(self) -> Int { @edits }

// A page as it was when it was fetched. `page` is the id that it keeps wherever it moves, and
// `home` is its canonical address.
pub data Fetched { page: Size, home: Text, revision: Revision, links: List<Text> = [] }

pub type Reply = found(Fetched) | redirect(Text) | missing

pub fn without_query(address: Str) -> Str { address.cut('?').0 }

// The first part of the path, with its slashes, as in "/guides/".
pub fn folder_of(address: Str) -> Text { "/{(address.strip_prefix("/") else address).cut('/').0}/" }

// Addresses that differ only in a query's value are a family, which is named as "/news?month=*".
pub fn family_name(address: Str) -> Text? {
  (stem, some(_)) = address.cut('=') else return none
  "{stem}=*"
}

expect without_query("/news?month=3") == "/news" and without_query("/news") == "/news"
expect family_name("/news?month=3") == "/news?month=*"
expect family_name("/news") is none
expect folder_of("/guides/scaling-jobs") == "/guides/"
