
3275969715 3647 7 2 2692
