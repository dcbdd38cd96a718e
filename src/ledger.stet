// One item's books.

pub type Kind = receipt | issue | spoilage | count
