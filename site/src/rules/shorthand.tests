import ./tower { Balcony, Direction }

pub fn at(height: Int, direction: Direction) -> Balcony { Balcony { height, direction } }
