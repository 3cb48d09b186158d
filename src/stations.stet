// Stations: the named places that a trip's legs run between.
import ./space { Point }

// The name is a full one, such as entrance:4.
pub data Station { name: Text, place: Point }
