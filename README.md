# Trace Critical Path Finder

A TCP server that collects spans in any order, and shows what each request was really waiting for.
