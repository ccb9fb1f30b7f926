import ./sketches { sketch }

test body {
  sketch("..")                             => Rect { x: 0, y: 0, width: 0, height: 0 }
  sketch("##/#.")                          => Rect { x: 0, y: 0, width: 2, height: 2 }
  sketch("..#/.../#../#../.../.#.", y: -2) => Rect { x: 0, y: 0, width: 1, height: 2 }
  sketch("##/../#.")                       => Rect { x: 0, y: 0, width: 1, height: 1 }
}

test without_dot {
  sketch("#/././#/./#/./#")             => sketch("#/./#/./#")
  sketch("#/./#/#")                     => sketch("#/#")
  sketch("#/./#/#/./#", y: -2)          => sketch("#/#/./#", y: -2)
  sketch(".#/#./#.")                    => sketch(".#/#./#.")
  sketch("#/#/./#/./#/./#")             => sketch("#/./#/./#")
  sketch("#/#/#/./#/./#")               => sketch("#/./#")
  sketch("#/#/#/#/./#/./#")             => sketch("#/#/#/#/./#/./#")
  sketch("#/#/./././#")                 => sketch("#/#/./././#")
  sketch("###/.../.#./.../.#./.../###") => sketch(".#./.../.#./.../###")
  sketch("..")                          => sketch("..")
}
