name: Torch
license: MIT
permission: camera

A light, with one banner.
