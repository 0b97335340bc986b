import json { Json }
import ./name { Name }

// What a cart is kept for, or what someone carries by hand. A waste cart counts as waste even while
// it's empty.
pub type Load = clean | waste
pub Load is Json

pub data Cart { name: Name, load: Load }
pub Cart is Json
