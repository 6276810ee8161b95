expect abridged(0, 2) == []
expect abridged(4, 2) == [:kept(0), :kept(1), :kept(2), :kept(3)]
expect abridged(5, 2) == [:kept(0), :kept(1), :left_out(1), :kept(3), :kept(4)]
expect abridged(9, 2) == [:kept(0), :kept(1), :left_out(5), :kept(7), :kept(8)]
