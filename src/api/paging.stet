// What the routes that send a list in pages share.

pub type PageSize = Int where 1 <= it <= 200
