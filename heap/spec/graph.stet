// What a script sees: registers and objects, with no addresses, forms or limit on memory. An object
// keeps its id for good, so a collection doesn't change the graph at all.
import ../cell { Width }
import ../kind { Kind }

pub spec type Item = int(Int) | object(Int)

pub spec data Node { kind: Kind, items: List<Item> }

// An object's id is its position in the list.
pub spec data Graph { registers: List<Item>, objects: List<Node> }

pub spec fn zeros(count: Int) -> [Item] { range_list(0, count).map(_ => Item.int(0)) }

// A text's items are its bytes.
pub spec fn as_items(bytes: [u8]) -> [Item] { bytes.map(byte => Item.int(byte)) }

// The narrowest cells that a list or a text of these items could have.
pub spec fn least_width(kind: Kind, items: [Item]) -> Width {
  opaque

  claim if kind == :text or items.is_empty() { result == 1 }

  if kind == :text or items.all(item => item is :int(n) and -128 <= n <= 127) {
    1
  } else if items.all(item => item is :int(n) and -32_768 <= n <= 32_767) {
    2
  } else {
    4
  }
}

pub spec fn Graph.register(self, register: Int) -> Item { @registers.get(register) else :int(0) }

// The object that a register holds.
pub spec fn Graph.node(self, register: Int) -> Node? {
  if @register(register) is :object(id) { @objects.get(id) } else { none }
}

// Its items or fields. An integer has none.
pub spec fn Graph.items(self, register: Int) -> [Item] {
  if @node(register) is some(node) { node.items } else { [] }
}

pub spec fn Graph.kind_of(self, item: Item) -> Kind {
  if item is :object(id) and @objects.get(id) is some(node) { node.kind } else { :integer }
}

// An item or a field of the object that a register holds.
pub spec fn Graph.item(self, register: Int, index: Int) -> Item? {
  if @node(register) is some(node) { node.items.get(index) } else { none }
}

pub spec fn Graph.with_register(self, register: Int, item: Item) -> Graph {
  if not 0 <= register < @registers.size { return self }
  Graph { ..self, registers: @registers.with_item_at(register, item) }
}

pub spec fn Graph.with_items(self, id: Int, items: [Item]) -> Graph {
  node = @objects.get(id) else return self
  Graph { ..self, objects: @objects.with_item_at(id, Node { ..node, items }) }
}

// Sets an item or a field, or pushes an item.
pub spec fn Graph.with_item(self, id: Int, index: Int, item: Item) -> Graph {
  opaque
  node = @objects.get(id) else return self
  @with_items(id, written(node.items, index, item))
}

pub spec fn Graph.with_new(self, kind: Kind, items: [Item]) -> Graph {
  Graph { ..self, objects: @objects + [Node { kind, items }] }
}

// An index that's just past the end adds an item.
pub spec fn written<T: Exact>(items: [T], index: Int, item: T) -> [T] {
  if 0 <= index < items.size { items.with_item_at(index, item) } else { items + [item] }
}

pub spec fn inserted<T: Exact>(items: [T], at: Int, added: [T]) -> [T] {
  if 0 <= at <= items.size { items[..at] + added + items[at..] } else { items }
}

pub spec fn without_range<T: Exact>(items: [T], start: Int, end: Int) -> [T] {
  if 0 <= start <= end <= items.size { items[..start] + items[end..] } else { items }
}

// A new object is put in a register.
pub spec fn Graph.with_new_in(self, register: Int, kind: Kind, items: [Item]) -> Graph {
  @with_new(kind, items).with_register(register, :object(@objects.size))
}
