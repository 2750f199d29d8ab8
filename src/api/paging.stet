// The size of one page of a list.
pub type PageSize = Int where 1 <= it <= 200
pub const usual_size: PageSize = 50
