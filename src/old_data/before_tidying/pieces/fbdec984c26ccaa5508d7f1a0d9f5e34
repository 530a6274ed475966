<html>