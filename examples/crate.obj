# A crate with sharp edges. Its sides are textured, and its lid and base aren't.
v -1 0 -1
v  1 0 -1
v  1 0  1
v -1 0  1
v -1 1.5 -1
v  1 1.5 -1
v  1 1.5  1
v -1 1.5  1

vt 0 0
vt 1 0
vt 1 1
vt 0 1

vn  0  0  1
vn  1  0  0
vn  0  0 -1
vn -1  0  0
vn  0  1  0
vn  0 -1  0

usemtl steel
f 8//5 7//5 6//5 5//5

usemtl wood
f 4/1/1 3/2/1 7/3/1 8/4/1
f 3/1/2 2/2/2 6/3/2 7/4/2
f 2/1/3 1/2/3 5/3/3 6/4/3
f 1/1/4 4/2/4 8/3/4 5/4/4

usemtl steel
f 1//6 2//6 3//6 4//6
