P2
# a frame
128 128
255
0 0 0 0 0 0 0 0 0 0 0 0 0 0 0 0 0 0 0 0 0 0 0 0 0 0 0 0 0 0 0 0 0 0 0 0 0 0 0 0 0 0 0 0 0 0 0 0 0 0 0 0 0 0 0 0 121 104 91 83 78 78 80 86 96 110 128 150 174 198 219 229 0 0 0 0 0 0 0 0 0 0 0 0 0 0 0 0 0 0 0 0 0 0 0 0 0 0 0 0 0 0 0 0 0 0 0 0 0 0 0 0 0 0 0 0 0 0 0 0 0 0 0 0 0 0 0 0
0 0 0 0 0 0 0 0 0 0 0 0 0 0 0 0 0 0 0 0 0 0 0 0 0 0 0 0 0 0 0 0 0 0 0 0 0 0 0 0 0 0 0 0 0 0 0 0 0 0 69 41 28 26 32 41 52 61 69 74 76 75 72 66 58 48 39 31 26 27 37 58 90 132 177 214 229 211 0 0 0 0 0 0 0 0 0 0 0 0 0 0 0 0 0 0 0 0 0 0 0 0 0 0 0 0 0 0 0 0 0 0 0 0 0 0 0 0 0 0 0 0 0 0 0 0 0 0
0 0 0 0 0 0 0 0 0 0 0 0 0 0 0 0 0 0 0 0 0 0 0 0 0 0 0 0 0 0 0 0 0 0 0 0 0 0 0 0 0 0 0 0 0 0 45 26 34 61 94 127 156 178 195 206 214 218 221 222 222 221 219 215 209 200 189 173 153 129 102 75 49 31 26 39 73 125 182 223 224 174 0 0 0 0 0 0 0 0 0 0 0 0 0 0 0 0 0 0 0 0 0 0 0 0 0 0 0 0 0 0 0 0 0 0 0 0 0 0 0 0 0 0 0 0 0 0
0 0 0 0 0 0 0 0 0 0 0 0 0 0 0 0 0 0 0 0 0 0 0 0 0 0 0 0 0 0 0 0 0 0 0 0 0 0 0 0 0 0 0 28 35 74 125 170 203 222 229 228 222 214 205 198 192 188 186 187 188 192 197 203 210 216 223 227 229 228 221 208 187 159 124 86 52 29 28 56 111 177 224 219 152 0 0 0 0 0 0 0 0 0 0 0 0 0 0 0 0 0 0 0 0 0 0 0 0 0 0 0 0 0 0 0 0 0 0 0 0 0 0 0 0 0 0 0
0 0 0 0 0 0 0 0 0 0 0 0 0 0 0 0 0 0 0 0 0 0 0 0 0 0 0 0 0 0 0 0 0 0 0 0 0 0 0 0 28 40 96 158 205 227 227 214 193 170 149 131 116 105 98 93 90 90 92 95 99 106 114 123 133 145 158 171 185 199 212 222 228 229 222 206 179 142 99 58 30 29 65 131 200 229 186 89 0 0 0 0 0 0 0 0 0 0 0 0 0 0 0 0 0 0 0 0 0 0 0 0 0 0 0 0 0 0 0 0 0 0 0 0 0 0 0 0
0 0 0 0 0 0 0 0 0 0 0 0 0 0 0 0 0 0 0 0 0 0 0 0 0 0 0 0 0 0 0 0 0 0 0 0 0 0 30 84 158 212 229 217 188 153 121 95 75 60 51 44 41 39 38 38 40 42 45 49 54 60 68 76 85 96 107 120 133 147 162 178 193 207 219 227 229 223 205 174 133 86 45 26 44 103 181 228 198 99 0 0 0 0 0 0 0 0 0 0 0 0 0 0 0 0 0 0 0 0 0 0 0 0 0 0 0 0 0 0 0 0 0 0 0 0 0 0
0 0 0 0 0 0 0 0 0 0 0 0 0 0 0 0 0 0 0 0 0 0 0 0 0 0 0 0 0 0 0 0 0 0 0 0 44 122 197 229 217 179 135 95 66 47 35 29 27 26 26 26 26 26 26 27 29 32 35 40 46 53 60 69 77 87 97 107 118 129 140 152 164 177 191 204 215 225 229 227 214 189 150 102 55 27 37 93 175 228 196 90 0 0 0 0 0 0 0 0 0 0 0 0 0 0 0 0 0 0 0 0 0 0 0 0 0 0 0 0 0 0 0 0 0 0 0 0
0 0 0 0 0 0 0 0 0 0 0 0 0 0 0 0 0 0 0 0 0 0 0 0 0 0 0 0 0 0 0 0 0 0 53 143 214 227 194 141 92 57 37 28 26 27 29 30 31 31 29 28 26 26 26 28 30 34 39 44 51 58 66 75 84 94 104 115 125 136 146 157 166 176 185 193 202 211 219 226 229 227 215 191 153 105 57 27 38 98 183 229 178 65 0 0 0 0 0 0 0 0 0 0 0 0 0 0 0 0 0 0 0 0 0 0 0 0 0 0 0 0 0 0 0 0 0 0
0 0 0 0 0 0 0 0 0 0 0 0 0 0 0 0 0 0 0 0 0 0 0 0 0 0 0 0 0 0 0 0 49 145 219 223 175 115 66 38 27 26 31 37 41 43 43 40 36 32 29 27 26 26 27 29 33 37 43 49 56 64 72 82 91 101 112 122 133 143 154 164 173 183 191 199 206 213 218 222 226 229 229 224 210 184 146 97 50 26 47 118 203 225 141 35 0 0 0 0 0 0 0 0 0 0 0 0 0 0 0 0 0 0 0 0 0 0 0 0 0 0 0 0 0 0 0 0
0 0 0 0 0 0 0 0 0 0 0 0 0 0 0 0 0 0 0 0 0 0 0 0 0 0 0 0 0 0 35 130 216 222 168 101 52 29 26 33 43 52 57 58 55 49 43 37 33 29 27 26 26 27 29 32 36 41 47 54 62 70 79 89 98 109 119 130 140 151 161 171 180 189 197 204 211 217 221 225 228 229 229 229 225 216 199 170 129 80 38 27 68 153 224 200 84 28 0 0 0 0 0 0 0 0 0 0 0 0 0 0 0 0 0 0 0 0 0 0 0 0 0 0 0 0 0 0
0 0 0 0 0 0 0 0 0 0 0 0 0 0 0 0 0 0 0 0 0 0 0 0 0 0 0 0 0 95 201 227 174 100 48 27 29 41 56 67 72 72 66 58 51 44 39 34 30 28 26 26 26 28 31 34 39 45 52 59 67 76 86 96 106 116 127 137 148 158 168 178 186 195 202 209 215 220 224 227 229 229 229 228 225 222 215 203 181 148 105 58 28 39 106 196 227 141 32 0 0 0 0 0 0 0 0 0 0 0 0 0 0 0 0 0 0 0 0 0 0 0 0 0 0 0 0 0
0 0 0 0 0 0 0 0 0 0 0 0 0 0 0 0 0 0 0 0 0 0 0 0 0 0 0 48 165 229 192 113 51 27 31 48 66 80 87 86 78 69 61 53 46 40 35 31 28 26 26 26 27 30 33 38 43 50 57 65 74 83 93 103 113 124 134 145 155 165 175 184 192 200 207 213 219 223 226 228 229 229 228 226 223 218 213 207 198 182 157 120 75 37 28 71 160 227 185 60 45 0 0 0 0 0 0 0 0 0 0 0 0 0 0 0 0 0 0 0 0 0 0 0 0 0 0 0
0 0 0 0 0 0 0 0 0 0 0 0 0 0 0 0 0 0 0 0 0 0 0 0 0 0 100 212 217 141 64 28 30 50 73 90 99 99 91 81 72 63 56 48 42 37 32 29 27 26 26 27 29 32 36 41 48 55 62 71 80 90 100 110 120 131 142 152 162 172 181 190 198 205 212 217 222 225 228 229 229 229 227 224 220 215 209 202 194 186 175 156 126 86 46 26 51 129 215 211 94 28 0 0 0 0 0 0 0 0 0 0 0 0 0 0 0 0 0 0 0 0 0 0 0 0 0 0
0 0 0 0 0 0 0 0 0 0 0 0 0 0 0 0 0 0 0 0 0 0 0 0 0 153 229 183 93 36 27 47 74 97 110 112 104 94 84 75 66 58 51 44 38 34 30 27 26 26 26 28 31 35 40 45 52 60 68 77 87 96 107 117 128 138 149 159 169 178 187 196 203 210 216 221 224 227 229 229 229 227 225 221 216 211 204 197 188 180 170 160 147 124 90 53 27 39 106 198 224 124 26 0 0 0 0 0 0 0 0 0 0 0 0 0 0 0 0 0 0 0 0 0 0 0 0 0
0 0 0 0 0 0 0 0 0 0 0 0 0 0 0 0 0 0 0 0 0 0 0 60 193 223 143 58 26 38 69 98 116 123 118 108 98 88 78 69 61 53 46 40 35 31 28 26 26 26 27 30 33 38 44 50 57 65 74 83 93 103 114 124 135 146 156 166 176 185 193 201 208 214 219 223 226 228 229 229 228 226 222 218 212 206 199 191 182 173 163 153 143 132 116 88 55 29 33 90 183 229 146 30 101 0 0 0 0 0 0 0 0 0 0 0 0 0 0 0 0 0 0 0 0 0 0 0
0 0 0 0 0 0 0 0 0 0 0 0 0 0 0 0 0 0 0 0 0 0 91 216 205 108 38 28 56 90 117 131 131 122 111 101 91 81 72 63 55 48 42 37 32 29 27 26 26 27 29 32 36 42 48 55 63 71 80 90 100 111 121 132 142 153 163 173 182 191 199 206 212 218 222 226 228 229 229 229 227 223 219 214 208 201 193 185 176 166 156 146 135 125 114 103 82 54 30 31 82 173 229 160 36 88 0 0 0 0 0 0 0 0 0 0 0 0 0 0 0 0 0 0 0 0 0 0
0 0 0 0 0 0 0 0 0 0 0 0 0 0 0 0 0 0 0 0 0 117 227 183 81 28 37 74 110 133 141 136 126 115 105 94 84 75 66 58 51 44 38 34 30 27 26 26 26 28 31 35 40 46 52 60 68 77 87 97 107 118 128 139 149 160 170 179 188 196 204 210 216 221 225 227 229 229 229 227 224 221 216 210 203 196 188 179 169 159 149 139 128 117 107 96 87 72 50 29 31 78 167 229 167 39 83 0 0 0 0 0 0 0 0 0 0 0 0 0 0 0 0 0 0 0 0 0
0 0 0 0 0 0 0 0 0 0 0 0 0 0 0 0 0 0 0 0 137 229 163 62 26 49 91 125 145 149 140 129 119 108 98 88 78 69 61 53 46 40 35 31 28 26 26 26 27 30 33 38 44 50 57 65 74 84 93 104 114 125 135 146 156 166 176 185 194 201 208 214 219 223 227 229 229 229 228 225 222 217 212 206 198 190 182 172 162 152 142 131 121 110 100 90 80 71 61 44 28 32 79 167 229 168 39 85 0 0 0 0 0 0 0 0 0 0 0 0 0 0 0 0 0 0 0 0
0 0 0 0 0 0 0 0 0 0 0 0 0 0 0 0 0 0 0 148 229 147 50 27 60 105 138 154 154 144 133 123 112 102 91 82 72 64 56 49 42 37 32 29 27 26 26 27 29 32 36 42 48 55 63 71 80 90 100 111 121 132 142 153 163 173 182 191 199 206 212 218 222 226 228 229 229 228 226 223 219 214 208 201 193 184 175 166 155 145 135 124 113 103 93 83 73 65 57 49 37 26 34 83 171 229 162 35 95 0 0 0 0 0 0 0 0 0 0 0 0 0 0 0 0 0 0 0
0 0 0 0 0 0 0 0 0 0 0 0 0 0 0 0 0 0 152 228 137 43 30 70 117 148 161 158 148 137 126 116 105 95 85 76 67 59 51 44 39 34 30 28 26 26 26 28 31 35 40 45 52 60 68 77 87 97 107 118 128 139 149 160 170 179 188 196 204 210 216 221 225 227 229 229 229 227 224 221 216 210 203 196 187 178 169 159 148 138 127 117 106 96 86 76 67 59 52 45 39 32 26 39 92 179 229 151 30 112 0 0 0 0 0 0 0 0 0 0 0 0 0 0 0 0 0 0
0 0 0 0 0 0 0 0 0 0 0 0 0 0 0 0 0 149 228 133 39 33 78 126 156 167 162 151 141 130 120 109 99 89 79 70 61 54 47 41 36 31 28 26 26 26 27 30 33 38 43 50 57 65 74 83 93 103 114 124 135 146 156 166 176 185 193 201 208 214 219 223 227 229 229 229 228 225 222 217 212 205 198 190 181 172 162 152 141 131 120 109 99 89 79 70 62 54 47 41 36 32 27 26 46 104 191 227 133 26 138 0 0 0 0 0 0 0 0 0 0 0 0 0 0 0 0 0
0 0 0 0 0 0 0 0 0 0 0 0 0 0 0 0 137 229 135 38 34 83 132 162 172 165 155 145 134 124 113 103 92 83 73 64 56 49 43 37 33 29 27 26 26 27 29 32 36 41 47 54 62 71 80 90 100 110 121 131 142 152 163 173 182 191 199 206 212 218 222 226 228 229 229 228 226 223 219 214 208 201 193 184 175 165 155 145 134 124 113 102 92 82 73 64 56 49 43 37 33 29 27 26 30 56 120 204 221 109 27 170 0 0 0 0 0 0 0 0 0 0 0 0 0 0 0 0
0 0 0 0 0 0 0 0 0 0 0 0 0 0 0 118 229 143 40 34 85 137 167 176 169 159 149 138 128 117 106 96 86 77 68 59 52 45 39 34 31 28 26 26 26 28 30 34 39 45 52 59 68 77 86 96 106 117 128 138 149 159 169 179 188 196 203 210 216 221 225 227 229 229 229 227 224 221 216 210 203 196 187 178 169 159 148 138 127 116 106 96 86 76 67 59 51 45 39 34 30 28 26 26 26 36 70 140 217 208 80 40 203 0 0 0 0 0 0 0 0 0 0 0 0 0 0 0
0 0 0 0 0 0 0 0 0 0 0 0 0 0 91 227 158 45 32 84 138 170 180 173 163 153 142 132 121 110 100 90 80 71 62 55 47 41 36 32 29 27 26 26 27 29 33 37 43 49 56 64 73 83 92 103 113 124 134 145 155 166 175 184 193 201 208 214 219 223 226 229 229 229 228 226 222 218 212 206 198 190 181 172 162 152 141 131 120 109 99 89 79 70 62 54 47 41 36 31 28 26 26 26 27 31 45 87 162 226 186 52 69 227 0 0 0 0 0 0 0 0 0 0 0 0 0 0
0 0 0 0 0 0 0 0 0 0 0 0 0 0 218 177 55 29 80 137 171 183 177 167 157 147 136 125 115 104 94 84 74 66 57 50 44 38 33 30 27 26 26 26 28 31 35 41 47 54 61 70 79 89 99 109 120 130 141 152 162 172 181 190 198 205 212 217 222 225 228 229 229 229 227 223 219 214 208 201 193 185 175 166 156 145 134 124 113 103 92 83 73 64 56 49 43 37 33 29 27 26 26 27 29 32 38 59 109 186 229 152 30 116 0 0 0 0 0 0 0 0 0 0 0 0 0 0
0 0 0 0 0 0 0 0 0 0 0 0 0 195 200 71 26 73 134 172 185 180 171 161 151 140 129 119 108 98 88 78 69 61 53 46 40 35 31 28 26 26 26 27 30 34 39 44 51 58 67 75 85 95 105 116 127 137 148 158 168 178 187 195 203 210 215 220 224 227 229 229 229 227 225 221 216 210 203 196 188 179 169 159 149 138 128 117 106 96 86 76 67 59 52 45 39 34 30 28 26 26 26 28 31 35 39 48 77 135 208 221 110 27 173 0 0 0 0 0 0 0 0 0 0 0 0 0
0 0 0 0 0 0 0 0 0 0 0 0 155 220 95 26 62 127 170 187 184 175 165 155 144 134 123 112 102 92 82 73 64 56 49 42 37 32 29 27 26 26 27 29 32 37 42 48 55 63 72 81 91 101 112 122 133 144 154 164 174 184 192 200 207 213 219 223 226 228 229 229 228 226 222 218 212 206 199 191 182 173 163 153 142 131 121 110 100 89 80 70 62 54 47 41 36 32 28 26 26 26 27 30 33 38 43 50 62 99 163 224 196 65 54 220 0 0 0 0 0 0 0 0 0 0 0 0
0 0 0 0 0 0 0 0 0 0 0 101 229 130 30 50 116 166 187 188 179 169 159 149 138 127 117 106 96 86 76 67 59 51 45 39 34 30 28 26 26 26 28 31 35 40 46 53 60 69 78 87 97 108 118 129 140 150 161 171 180 189 197 205 211 217 222 225 228 229 229 229 227 224 220 215 208 201 194 185 176 166 156 146 135 124 114 103 93 83 74 65 57 49 43 37 33 29 27 26 26 27 29 32 36 41 47 55 62 80 125 192 229 155 32 112 224 0 0 0 0 0 0 0 0 0 0 0
0 0 0 0 0 0 0 0 0 0 0 215 171 45 37 101 158 186 191 182 173 163 153 142 132 121 110 100 90 80 71 62 54 47 41 36 32 29 26 26 26 27 30 33 38 43 50 57 65 74 84 93 104 114 125 136 146 157 167 177 186 194 202 209 215 220 224 227 229 229 229 228 225 221 217 211 204 197 188 179 170 160 150 139 128 118 107 97 87 77 68 60 52 45 39 34 31 28 26 26 26 28 31 34 39 45 52 60 68 77 102 155 216 216 101 30 184 0 0 0 0 0 0 0 0 0 0 0
0 0 0 0 0 0 0 0 0 0 169 210 75 27 82 147 183 193 186 177 167 157 147 136 125 115 104 94 84 74 66 57 50 43 38 33 30 27 26 26 26 28 32 36 41 47 54 62 71 80 90 100 110 121 132 142 153 163 173 182 191 199 206 213 218 223 226 228 229 229 228 226 223 218 213 207 200 192 183 174 164 153 143 132 122 111 100 90 80 71 63 55 48 41 36 32 29 27 26 26 27 29 33 37 43 49 57 65 74 83 95 128 185 229 180 49 73 229 0 0 0 0 0 0 0 0 0 0
0 0 0 0 0 0 0 0 0 96 229 121 27 60 131 177 194 190 181 171 161 151 141 130 119 108 98 88 78 69 61 53 46 40 35 31 28 26 26 26 28 30 34 39 44 51 59 67 76 86 96 106 117 127 138 149 159 169 179 188 196 204 210 216 221 225 227 229 229 229 227 224 220 215 209 202 195 186 177 167 157 147 136 126 115 104 94 84 74 66 57 50 43 38 33 30 27 26 26 26 28 32 36 41 47 54 62 71 80 90 100 116 157 212 223 123 26 154 198 0 0 0 0 0 0 0 0 0
0 0 0 0 0 0 0 0 0 207 177 45 39 109 166 192 193 185 175 166 155 145 134 124 113 102 92 82 73 64 56 49 42 37 32 29 27 26 26 27 29 32 37 42 48 56 64 72 82 92 102 112 123 134 144 155 165 175 184 193 201 208 214 219 223 227 229 229 229 228 225 222 217 212 205 198 189 181 171 161 151 140 130 119 108 98 88 78 69 60 53 46 40 35 31 28 26 26 26 28 30 34 39 45 51 59 67 76 86 96 106 117 140 188 228 190 61 56 222 0 0 0 0 0 0 0 0 0
0 0 0 0 0 0 0 0 134 222 87 26 82 150 187 196 188 179 170 160 149 139 128 117 107 96 86 77 68 59 52 45 39 34 30 28 26 26 26 28 31 35 40 46 53 60 69 78 88 98 108 119 129 140 151 161 171 181 189 198 205 212 217 222 225 228 229 229 229 226 223 219 214 208 201 193 184 175 165 155 144 134 123 112 102 91 82 72 63 55 48 42 37 32 29 27 26 26 27 29 33 37 43 49 56 64 73 82 92 103 113 124 136 168 214 223 130 26 140 208 0 0 0 0 0 0 0 0
0 0 0 0 0 0 0 0 221 152 33 52 126 177 196 192 183 174 164 154 143 133 122 111 101 90 81 71 63 55 48 41 36 31 28 26 26 26 28 31 34 39 44 50 57 65 74 84 93 104 114 125 136 147 157 167 177 186 194 202 209 215 220 224 227 229 229 229 227 225 221 216 210 203 196 188 178 169 159 148 138 127 116 106 95 85 76 67 58 51 44 38 34 30 27 26 26 26 28 31 35 40 46 53 61 70 79 89 99 109 120 131 142 158 196 229 189 63 53 220 0 0 0 0 0 0 0 0
0 0 0 0 0 0 0 152 213 71 30 95 161 192 196 187 178 169 158 148 137 127 116 105 95 85 75 66 58 50 43 37 32 28 26 26 26 28 32 36 40 46 52 58 65 72 80 89 100 110 121 131 142 153 163 173 182 191 199 206 213 218 223 226 228 229 229 228 226 223 218 213 206 199 191 182 173 163 153 142 131 120 110 99 89 79 70 61 54 47 41 35 31 28 26 26 26 27 30 34 38 44 51 58 67 76 85 95 106 116 127 138 148 159 183 220 220 125 26 144 205 0 0 0 0 0 0 0
0 0 0 0 0 0 0 225 140 29 60 136 182 197 191 182 173 163 153 142 131 120 110 99 89 79 70 61 53 45 38 32 28 26 26 27 29 33 38 44 50 56 62 68 75 82 89 97 106 116 127 138 148 159 169 179 188 196 204 210 216 221 225 227 229 229 229 227 224 220 215 209 202 194 186 176 167 157 146 135 125 114 103 93 83 74 65 57 49 43 37 33 29 27 26 26 27 29 32 36 42 48 55 63 72 81 91 102 112 123 134 144 155 165 178 208 229 179 54 62 225 0 0 0 0 0 0 0
0 0 0 0 0 0 151 212 67 32 101 165 193 195 186 177 167 157 147 136 125 114 104 93 83 74 65 56 47 39 33 28 26 26 27 31 36 42 48 55 62 69 76 82 88 95 101 108 115 124 133 144 155 165 175 184 193 201 208 214 219 223 227 229 229 229 228 225 222 217 211 205 197 189 180 171 161 150 140 129 118 107 97 87 77 68 60 52 45 39 34 30 28 26 26 26 28 31 35 40 46 53 60 69 78 88 98 108 119 130 140 151 161 171 181 199 226 212 107 26 165 187 0 0 0 0 0 0
0 0 0 0 0 0 222 145 29 61 137 183 197 190 181 172 162 151 141 130 119 108 98 88 78 69 59 49 40 33 28 26 26 28 33 39 46 54 62 70 78 85 92 98 104 110 115 121 127 134 141 150 161 171 180 189 197 205 211 217 222 225 228 229 229 229 226 223 219 214 208 200 193 184 175 165 154 144 133 122 112 101 91 81 72 63 55 48 41 36 32 29 27 26 26 27 29 33 38 43 50 57 65 74 84 94 104 115 126 136 147 158 168 177 187 197 219 226 158 39 86 229 0 0 0 0 0 0
0 0 0 0 0 130 219 75 30 98 164 193 194 185 176 166 156 146 135 124 113 103 92 82 73 62 52 42 34 29 26 26 29 34 41 50 60 69 79 88 96 104 111 117 122 127 131 135 140 145 151 158 167 176 185 194 202 209 215 220 224 227 229 229 229 227 225 221 216 210 203 196 187 178 169 159 148 138 127 116 105 95 85 75 66 58 50 44 38 33 30 27 26 26 26 28 32 36 41 47 54 62 71 80 90 100 111 121 132 143 154 164 174 183 192 200 214 229 194 80 36 197 147 0 0 0 0 0
0 0 0 0 0 208 164 34 54 132 181 196 189 180 171 161 150 140 129 118 107 97 87 77 66 55 45 36 29 26 26 29 35 44 54 65 77 88 99 108 117 125 131 136 141 144 148 151 154 157 162 167 174 182 190 199 206 212 218 222 226 228 229 229 228 226 223 218 213 206 199 191 182 173 163 152 142 131 120 110 99 89 79 70 61 53 46 40 35 31 28 26 26 26 27 30 34 39 45 51 59 67 76 86 96 107 117 128 139 150 160 170 180 189 197 204 212 228 216 126 27 128 217 0 0 0 0 0
0 0 0 0 90 229 97 26 87 158 190 193 184 175 165 155 144 134 123 112 101 91 81 71 59 48 38 31 26 26 29 36 45 57 69 83 96 108 120 130 138 145 151 156 159 162 164 166 168 170 173 177 181 188 195 203 210 216 221 225 227 229 229 229 227 224 220 215 209 202 194 186 177 167 157 146 136 125 114 103 93 83 73 65 56 49 43 37 33 29 27 26 26 27 29 32 37 42 49 56 64 73 82 92 103 113 124 135 146 156 166 176 185 194 202 209 215 225 226 165 49 65 226 84 0 0 0 0
0 0 0 0 173 195 48 42 119 175 194 188 179 170 160 149 139 128 117 106 96 86 75 64 52 41 32 27 26 28 35 45 58 72 87 102 117 130 141 151 159 165 170 174 177 179 180 181 182 183 184 186 190 194 200 207 213 219 223 226 228 229 229 228 226 222 217 212 205 198 190 181 171 161 151 140 129 118 108 97 87 77 68 60 52 45 39 34 30 28 26 26 26 28 31 35 40 46 53 61 69 79 88 98 109 120 131 141 152 162 172 182 191 199 206 213 218 224 229 192 84 31 184 165 0 0 0 0
0 0 0 0 223 137 27 69 145 185 192 184 174 164 154 144 133 122 111 101 90 80 69 57 45 35 28 26 27 33 44 57 73 89 106 122 137 150 161 170 178 183 188 191 193 194 194 194 194 194 195 196 198 201 205 211 217 221 225 228 229 229 229 227 224 219 214 208 201 193 184 175 165 155 144 134 123 112 101 91 81 72 63 55 48 41 36 32 29 27 26 26 27 30 33 38 43 50 58 66 75 84 94 105 116 126 137 148 158 169 178 187 196 203 210 216 221 225 229 209 121 27 124 219 0 0 0 0
0 0 0 107 225 82 29 97 163 190 188 179 169 159 148 138 127 116 105 95 85 75 63 50 39 31 26 26 31 41 54 71 89 108 125 142 157 169 179 188 194 199 202 204 206 206 206 206 205 205 204 204 205 207 210 214 219 224 227 229 229 229 228 225 221 217 211 204 197 188 179 169 159 149 138 127 116 106 95 85 76 67 58 51 44 38 33 30 27 26 26 26 28 32 36 41 47 54 62 71 80 90 101 111 122 133 144 154 165 174 184 193 201 208 214 219 223 227 229 219 152 43 71 227 78 0 0 0
0 0 0 177 190 44 45 123 175 191 183 174 164 153 143 132 121 110 100 89 80 69 56 44 34 28 26 29 37 50 67 86 106 125 144 160 174 186 195 202 207 211 213 215 216 216 216 215 214 213 212 212 212 213 215 218 222 225 228 229 229 228 226 223 219 213 207 200 192 183 174 164 153 143 132 121 110 100 89 80 70 62 54 47 40 35 31 28 26 26 26 27 30 34 39 45 51 59 68 77 86 96 107 118 129 139 150 161 171 180 189 197 205 212 217 222 225 228 229 224 175 69 38 198 147 0 0 0
0 0 0 221 140 27 68 143 183 187 178 168 158 148 137 126 115 105 94 84 74 63 50 39 30 26 27 33 44 60 80 101 122 142 160 176 189 199 207 213 217 219 221 222 223 223 222 222 221 220 218 218 217 218 219 221 224 227 229 229 229 227 225 221 216 210 203 195 187 178 168 158 147 136 126 115 104 94 84 74 65 57 49 43 37 33 29 27 26 26 27 29 32 37 42 49 56 64 73 82 92 103 113 124 135 146 156 167 176 186 194 202 209 215 220 224 227 229 229 226 192 96 26 152 202 0 0 0
0 0 86 228 93 27 91 158 186 182 173 163 153 142 131 120 109 99 89 79 69 57 45 35 28 26 29 38 52 71 92 115 137 157 174 189 201 209 216 220 223 225 226 227 227 227 227 226 225 224 223 222 222 222 222 224 226 228 229 229 228 226 223 218 213 206 199 191 182 172 162 152 141 130 119 109 98 88 78 69 60 52 46 40 35 31 28 26 26 26 28 31 35 40 46 53 61 69 78 88 98 109 120 131 142 152 163 173 182 191 199 206 213 218 223 226 228 229 229 227 202 121 29 105 228 43 0 0
0 0 146 208 57 38 112 168 185 178 168 158 147 136 125 115 104 93 83 74 64 52 41 31 26 26 32 44 61 82 105 128 150 170 186 200 210 217 222 225 227 228 229 229 229 229 229 228 228 227 226 226 225 225 225 226 227 229 229 229 227 224 220 215 209 202 194 186 176 167 156 146 135 124 113 102 92 82 73 64 56 48 42 37 32 29 27 26 26 27 29 33 38 43 50 57 66 75 84 94 105 115 126 137 148 158 169 178 187 196 204 210 216 221 225 228 229 229 229 226 208 142 42 68 225 90 0 0
0 0 195 173 36 53 129 174 182 172 162 152 141 131 120 109 98 88 78 69 59 47 37 29 26 28 36 50 69 92 116 139 161 180 196 208 216 222 226 228 229 229 229 229 229 229 229 229 229 229 228 228 227 227 227 228 229 229 229 228 226 222 217 212 205 198 189 180 171 161 150 140 129 118 107 96 86 77 67 59 51 45 39 34 30 27 26 26 26 28 31 36 41 47 54 62 71 80 90 100 111 122 133 144 154 165 174 184 193 201 208 214 219 223 227 229 229 229 228 225 212 158 58 43 202 143 0 0
0 0 223 134 26 70 142 177 177 167 157 146 136 125 114 103 93 83 73 64 54 43 34 27 26 30 40 56 77 101 125 149 170 189 203 214 221 226 228 229 229 229 229 229 229 229 229 229 229 229 229 229 229 228 228 229 229 229 229 227 224 220 214 208 201 193 184 175 165 155 144 133 122 112 101 91 81 71 63 55 47 41 36 32 28 26 26 26 27 30 34 38 44 51 59 67 76 86 96 107 117 128 139 150 160 170 180 189 197 205 212 217 222 225 228 229 229 228 226 223 213 169 76 30 170 188 0 0
0 75 229 98 26 87 152 177 172 162 152 141 130 119 108 98 87 78 68 60 50 40 31 26 26 32 44 62 84 108 133 157 178 195 208 218 224 228 229 229 229 228 228 227 227 228 228 229 229 229 229 229 229 229 229 229 229 229 228 225 222 217 211 204 197 188 179 170 159 149 138 127 116 106 95 85 75 66 58 50 44 38 33 30 27 26 26 27 29 32 36 42 48 55 63 72 82 92 102 113 124 135 145 156 166 176 185 194 202 209 215 220 224 227 229 229 229 227 224 220 213 177 92 26 136 216 28 0
0 119 219 71 32 101 158 175 167 157 146 135 124 113 103 92 82 73 64 56 46 37 30 26 27 34 48 67 89 114 139 163 183 200 212 221 226 229 229 229 228 227 226 226 226 226 227 228 228 229 229 229 229 229 229 229 229 229 227 223 219 214 207 200 192 183 174 164 154 143 132 121 110 100 89 79 70 61 53 46 40 35 31 28 26 26 26 28 30 34 39 45 52 60 69 78 88 98 108 119 130 141 152 162 172 182 191 199 206 213 218 223 226 228 229 229 228 226 222 218 211 182 105 27 106 228 48 0
0 159 200 51 40 112 162 172 162 151 140 130 119 108 97 87 77 68 60 52 43 35 28 26 28 36 51 70 94 119 144 167 187 202 214 222 227 229 229 229 228 226 225 225 225 225 226 226 227 228 229 229 229 229 229 229 229 228 225 221 216 210 203 196 187 178 168 158 148 137 126 115 104 94 84 74 65 57 49 43 37 33 29 27 26 26 27 29 33 37 43 49 57 65 74 83 93 104 115 126 136 147 158 168 178 187 196 203 210 216 221 225 228 229 229 229 227 224 220 214 208 184 116 32 82 228 78 0
0 191 177 38 50 121 163 167 156 146 135 124 113 102 92 82 72 63 55 48 40 33 27 26 29 38 53 73 97 122 146 169 189 204 215 223 227 229 229 228 227 226 225 224 224 224 225 226 227 228 228 229 229 229 229 229 228 226 223 219 213 207 199 191 182 173 163 152 142 131 120 109 98 88 78 69 60 52 46 39 34 31 28 26 26 26 28 31 35 40 46 53 61 70 79 89 99 110 121 132 143 153 164 174 183 192 200 207 214 219 223 227 229 229 229 228 225 221 217 211 204 185 124 39 64 219 111 0
0 212 153 30 58 127 163 161 151 140 129 118 107 97 87 77 68 59 51 45 38 31 27 26 30 39 55 75 98 123 147 170 189 204 216 223 227 229 229 228 227 226 224 224 224 224 224 225 226 227 228 228 229 229 229 228 227 225 221 216 210 203 195 186 177 167 157 146 135 125 114 103 92 82 73 64 56 48 42 37 32 29 27 26 26 27 30 33 38 44 50 58 66 75 85 95 106 116 127 138 149 160 170 179 189 197 205 211 217 222 225 228 229 229 228 226 223 219 213 207 200 184 129 45 51 206 141 0
0 224 133 27 66 132 161 156 145 134 124 113 102 91 81 72 63 55 48 41 35 30 26 26 30 40 56 75 98 123 147 169 188 204 215 223 227 229 229 229 227 226 225 224 224 224 225 225 226 227 228 228 228 228 228 227 226 223 218 212 206 199 190 181 172 162 151 140 129 118 108 97 87 77 68 59 52 45 39 34 30 27 26 26 26 28 31 36 41 47 54 62 71 81 91 101 112 123 134 144 155 166 175 185 194 201 209 215 220 224 227 229 229 229 227 225 221 216 210 203 195 181 132 51 42 192 165 0
58 229 115 26 72 134 158 151 140 129 118 107 97 86 77 67 59 51 44 38 33 29 26 26 31 41 56 75 98 121 145 167 186 202 213 221 226 229 229 229 228 227 226 225 225 225 225 226 226 227 227 228 228 228 227 226 224 220 215 209 202 194 185 176 166 156 145 134 123 112 102 91 81 72 63 55 48 41 36 32 28 26 26 26 27 30 34 39 44 51 59 67 77 86 97 107 118 129 140 151 161 171 181 190 198 206 212 218 222 226 228 229 229 228 226 222 218 212 206 198 190 178 134 55 36 178 184 29
75 229 101 26 77 135 154 145 134 123 112 102 91 81 72 63 55 48 41 36 32 28 26 26 31 41 55 74 96 119 142 164 183 198 211 219 225 228 229 229 229 228 227 226 226 226 226 226 227 227 227 228 228 227 227 225 222 218 212 205 198 189 180 171 161 150 139 128 117 106 96 86 76 67 58 51 44 38 33 30 27 26 26 27 29 32 36 42 48 55 64 73 82 92 103 113 124 135 146 157 167 177 186 195 203 210 216 221 225 227 229 229 229 227 224 220 215 208 201 193 185 174 134 59 32 166 198 26
92 227 90 27 80 134 150 140 129 118 107 96 86 76 67 59 51 44 38 34 30 27 26 27 32 41 54 72 93 115 138 159 178 194 207 216 223 227 229 229 229 229 228 227 227 227 227 227 227 227 228 228 228 227 226 224 220 215 208 201 193 185 175 165 155 144 133 122 111 101 90 80 71 62 54 47 41 35 31 28 26 26 26 28 30 34 39 45 52 60 69 78 88 98 109 120 131 142 152 163 173 182 191 199 207 213 219 223 226 228 229 229 228 225 222 217 211 204 197 188 179 169 132 60 30 157 207 26
105 225 83 27 82 133 145 134 123 112 101 91 81 71 63 55 47 41 36 31 28 26 26 27 32 41 53 70 90 111 133 154 173 189 202 213 220 225 228 229 229 229 229 229 228 228 228 228 228 228 228 228 227 226 225 222 217 211 205 197 189 179 170 159 149 138 127 116 105 95 85 75 66 57 50 43 38 33 29 27 26 26 27 29 32 37 43 49 57 65 74 83 94 104 115 126 137 148 158 169 178 188 196 204 211 217 221 225 228 229 229 229 226 223 219 214 207 200 192 183 173 163 130 61 29 150 213 29
115 222 79 28 82 130 139 128 117 107 96 86 76 67 58 51 44 38 33 30 27 26 26 27 32 40 52 68 86 106 127 147 166 183 197 208 216 222 226 228 229 229 229 229 229 229 229 229 228 228 228 228 227 226 223 219 214 208 201 193 184 174 164 154 143 132 121 110 99 89 79 70 61 53 46 40 35 31 28 26 26 26 28 31 35 40 46 53 61 70 79 89 100 110 121 132 143 154 164 174 184 193 201 208 214 219 224 227 229 229 229 228 225 221 216 210 203 195 187 177 168 157 126 60 29 146 216 31
121 220 77 28 80 126 134 123 112 101 91 81 71 62 54 47 41 36 31 28 26 26 26 28 33 40 51 65 82 101 121 141 159 176 190 202 211 218 223 226 228 229 229 229 229 229 229 229 229 229 228 228 227 225 221 217 211 204 196 188 179 169 159 148 137 126 115 104 94 84 74 65 57 49 43 37 32 29 27 26 26 27 29 33 38 43 50 58 66 75 85 95 106 116 127 138 149 160 170 180 189 197 205 212 217 222 226 228 229 229 228 226 223 218 213 206 199 190 181 172 161 151 122 58 29 145 218 33
123 220 77 28 78 122 128 117 106 96 86 76 67 58 51 44 38 33 30 27 26 26 27 29 33 40 51 64 79 97 115 134 152 169 183 195 205 213 219 223 226 227 229 229 229 229 229 229 229 229 228 227 226 223 219 214 207 200 192 183 173 163 153 142 131 120 109 98 88 78 69 60 52 45 39 34 30 28 26 26 26 28 31 35 41 47 54 62 71 80 91 101 112 123 134 145 155 166 176 185 194 202 209 215 220 224 227 229 229 229 227 224 220 215 209 202 194 185 176 166 155 145 117 56 30 146 218 33
121 221 79 27 74 117 123 112 101 91 81 71 62 54 47 41 35 31 28 26 26 26 28 30 35 41 50 62 77 93 110 128 145 161 176 188 199 208 214 219 223 225 227 228 229 229 229 229 229 229 228 227 225 221 216 210 203 196 187 178 168 158 147 136 125 114 103 93 83 73 64 56 48 42 36 32 29 27 26 26 27 30 33 38 44 51 59 67 76 86 96 107 118 129 140 151 161 171 181 190 198 206 213 218 223 226 228 229 229 228 226 222 217 212 205 197 189 180 170 160 149 138 111 52 31 150 216 32
116 223 84 26 69 112 117 106 96 85 76 67 58 50 44 38 33 30 27 26 26 27 29 32 37 43 51 62 75 90 106 122 139 154 169 182 193 202 209 215 219 223 225 227 228 229 229 229 229 229 228 226 223 219 213 207 199 191 182 172 162 152 141 130 119 108 97 87 77 68 59 52 45 39 34 30 27 26 26 26 28 32 36 41 48 55 63 72 82 92 102 113 124 135 146 157 167 177 186 195 203 210 216 221 225 227 229 229 229 227 224 219 214 208 201 192 184 174 164 154 143 132 104 48 33 156 213 30
107 226 92 26 64 106 112 101 90 80 71 62 54 47 41 35 31 28 26 26 26 28 30 34 40 46 53 63 74 88 102 118 133 148 162 175 186 196 204 210 216 220 223 225 227 228 229 229 229 229 227 225 221 216 210 203 195 186 177 167 157 146 135 124 113 102 92 82 72 63 55 48 41 36 32 28 26 26 26 27 30 34 39 45 52 60 68 77 87 98 108 119 130 141 152 163 173 182 191 200 207 213 219 223 226 229 229 229 228 225 221 216 211 204 196 187 178 168 158 147 136 125 98 43 37 165 207 28
94 228 102 26 58 99 106 96 85 76 66 58 50 44 38 33 29 27 26 26 27 29 32 37 43 49 57 65 76 88 101 115 129 144 157 170 181 191 199 206 212 217 221 224 226 228 229 229 229 228 226 223 218 213 206 199 190 181 172 161 151 140 129 118 107 96 86 76 67 59 51 44 38 33 30 27 26 26 27 29 32 37 42 49 56 64 73 83 93 104 115 126 137 147 158 168 178 188 196 204 211 217 221 225 228 229 229 228 226 223 219 213 207 199 191 182 172 162 152 141 130 119 90 38 42 175 199 26
78 229 115 27 51 92 101 90 80 71 62 54 47 40 35 31 28 26 26 26 28 31 35 40 46 53 61 70 79 90 102 114 128 141 154 166 177 187 196 203 210 215 219 223 226 228 229 229 229 227 224 220 215 209 202 194 186 176 166 156 145 134 123 112 101 91 81 71 62 54 47 41 35 31 28 26 26 26 28 30 34 39 46 53 61 69 79 89 99 110 121 132 143 154 164 174 184 193 201 208 214 220 224 227 229 229 229 227 225 221 216 210 203 195 186 177 167 156 145 134 123 112 82 34 49 188 186 26
61 228 131 30 44 84 95 85 75 66 58 50 43 38 33 29 27 26 26 27 29 33 37 43 49 57 65 74 84 94 105 117 129 141 153 164 175 185 194 202 209 214 219 223 226 228 229 229 228 226 222 218 212 206 198 190 181 171 161 150 139 128 117 106 95 85 75 66 58 50 43 38 33 29 27 26 26 27 29 33 37 43 49 57 65 74 84 94 105 116 127 138 149 160 170 180 189 197 205 212 217 222 226 228 229 229 228 226 222 218 212 206 198 190 181 171 161 150 139 128 117 106 74 30 60 200 169 31
44 222 150 36 37 76 90 80 71 62 54 47 40 35 31 28 26 26 26 28 31 35 40 46 53 61 70 79 89 100 111 122 133 144 155 166 176 186 195 202 209 215 220 224 227 229 229 229 227 224 220 215 209 202 194 185 175 165 155 144 133 122 111 100 90 80 70 62 53 46 40 35 31 28 26 26 26 28 31 35 40 46 54 62 70 80 90 100 111 122 133 144 155 165 175 185 194 202 209 215 220 224 227 229 229 229 227 224 220 215 209 201 193 184 175 165 154 144 133 122 111 99 66 27 73 213 147 42
31 209 171 45 32 67 84 75 66 58 50 43 38 33 29 27 26 26 27 29 33 37 43 50 57 66 75 85 95 105 116 127 138 149 160 170 180 189 198 205 212 218 222 226 228 229 229 228 226 222 218 212 205 197 189 180 170 160 149 138 127 116 105 95 84 75 65 57 49 43 37 33 29 27 26 26 27 29 33 38 43 50 58 66 76 85 96 106 117 128 139 150 161 171 181 190 198 206 212 218 223 226 228 229 229 228 225 222 217 211 204 197 188 179 169 159 148 137 126 115 104 92 57 26 90 223 121 62
26 188 192 60 27 58 77 71 62 54 47 40 35 31 28 26 26 26 28 31 35 40 46 53 61 70 80 90 100 111 122 133 144 155 165 175 185 194 202 209 215 220 224 227 229 229 229 227 224 220 215 208 201 193 184 175 165 154 143 132 121 110 99 89 79 69 61 53 46 40 34 30 28 26 26 26 28 31 35 41 47 54 63 71 81 91 102 112 124 135 146 156 167 177 186 195 203 210 216 221 225 227 229 229 229 227 224 219 214 207 200 192 183 173 163 153 142 131 120 109 98 85 48 27 111 229 91 92
0 159 212 79 26 48 71 66 58 50 43 37 33 29 27 26 26 27 29 33 37 43 50 57 66 75 85 95 106 117 128 139 150 161 171 181 190 198 206 212 218 223 226 228 229 229 228 226 222 217 211 205 197 188 179 169 159 148 137 126 115 104 94 83 74 65 56 49 42 37 32 29 27 26 26 27 30 33 38 44 51 59 67 77 87 97 108 119 130 141 152 162 172 182 191 199 207 213 219 223 226 229 229 229 228 225 221 216 210 203 195 187 177 168 157 146 135 124 113 102 92 77 40 32 136 227 61 0
0 121 226 104 28 40 63 62 54 46 40 35 31 28 26 26 26 28 31 35 40 46 54 62 71 80 90 101 112 123 134 145 155 166 176 185 194 202 209 215 221 225 227 229 229 229 227 224 219 214 208 201 192 183 174 164 153 142 131 120 109 98 88 78 69 60 52 45 39 34 30 27 26 26 26 28 32 36 41 48 55 64 73 82 92 103 114 125 136 147 158 168 178 187 196 204 211 217 221 225 228 229 229 228 226 223 218 213 206 199 191 182 172 162 151 140 129 118 107 96 86 68 33 42 163 216 37 0
0 81 229 134 35 32 55 57 50 43 37 33 29 27 26 26 27 29 33 38 43 50 58 66 75 85 96 106 117 128 139 150 161 171 181 190 199 206 213 218 223 226 228 229 229 228 225 222 217 211 204 196 188 178 168 158 147 136 125 114 103 93 82 73 64 56 48 42 36 32 29 26 26 26 27 30 34 39 45 52 60 68 78 88 98 109 120 131 142 153 164 174 183 192 200 208 214 219 224 227 229 229 229 227 225 221 215 209 202 194 185 176 166 155 145 134 122 111 101 90 80 59 27 58 190 192 26 0
0 46 218 167 50 27 46 53 46 40 35 31 28 26 26 26 28 31 35 40 47 54 62 71 80 91 101 112 123 134 145 156 166 176 186 195 203 210 216 221 225 227 229 229 229 227 223 219 214 207 200 192 183 173 163 152 141 130 119 108 97 87 77 68 59 51 44 38 34 30 27 26 26 27 29 32 37 42 49 56 65 74 83 94 104 115 126 137 148 159 169 179 189 197 205 212 217 222 226 228 229 229 228 226 222 218 212 205 198 189 180 170 160 149 138 127 116 105 94 84 74 49 26 81 214 155 34 0
0 26 190 199 73 26 38 49 43 37 33 29 27 26 26 27 29 33 38 44 50 58 67 76 86 96 107 118 129 140 151 162 172 182 191 199 206 213 219 223 226 228 229 229 228 225 221 216 210 203 196 187 178 168 157 146 135 124 113 102 92 82 72 63 55 47 41 36 31 28 26 26 26 28 30 34 40 46 53 61 70 79 89 100 110 121 133 144 154 165 175 185 193 202 209 215 220 224 227 229 229 229 227 224 220 215 208 201 193 184 174 164 154 143 132 121 110 99 88 78 68 40 28 111 228 109 66 0
0 35 145 222 105 31 31 43 40 35 31 28 26 26 26 28 31 35 41 47 54 62 71 81 91 102 112 124 135 146 157 167 177 186 195 203 210 216 221 225 228 229 229 229 226 223 219 213 207 199 191 182 172 162 151 140 129 118 107 97 86 76 67 58 51 44 38 33 29 27 26 26 27 29 33 37 43 50 57 66 75 85 95 106 117 128 139 150 160 171 181 190 198 206 212 218 223 226 228 229 229 228 225 222 217 211 204 196 188 178 169 158 147 136 125 114 103 93 82 73 60 32 38 146 227 64 120 0
0 0 90 229 143 44 26 37 37 33 29 27 26 26 27 29 33 38 44 51 58 67 76 86 97 107 118 129 140 151 162 172 182 191 199 207 213 219 223 227 229 229 229 228 225 221 216 210 203 195 186 177 167 156 145 134 123 112 101 91 81 71 62 54 47 40 35 31 28 26 26 26 28 31 35 40 46 54 62 71 80 90 101 112 123 134 145 156 166 176 186 195 203 210 216 221 225 228 229 229 229 227 223 219 214 207 200 191 182 173 163 152 141 130 119 108 97 87 77 67 51 27 57 183 205 32 0 0
0 0 44 213 183 68 26 31 35 31 28 26 26 26 28 31 35 41 47 54 63 72 81 91 102 113 124 135 146 157 168 178 187 196 203 210 216 221 225 228 229 229 228 226 223 218 213 206 199 190 181 171 161 150 140 128 117 106 96 85 75 66 58 50 43 37 33 29 27 26 26 27 29 33 38 44 50 58 67 76 86 96 107 118 129 140 151 162 172 182 191 199 207 213 219 223 226 229 229 229 228 225 221 216 210 203 195 186 177 167 156 146 134 123 112 101 91 81 71 62 42 26 86 213 162 29 0 0
0 0 26 169 216 102 33 27 32 29 27 26 26 27 30 33 38 44 51 59 67 77 87 97 108 119 130 141 152 163 173 183 192 200 207 214 219 223 227 229 229 229 227 225 221 216 209 202 194 185 176 166 155 145 133 122 111 100 90 80 70 61 53 46 40 35 31 28 26 26 26 28 31 36 41 47 55 63 72 81 92 102 113 124 135 146 157 168 178 187 196 204 211 217 221 225 228 229 229 228 226 223 218 213 206 198 190 181 171 161 150 139 128 117 106 95 85 75 66 56 33 33 124 229 104 66 0 0
0 0 54 107 229 145 51 26 29 28 26 26 26 28 31 36 41 47 55 63 72 82 92 103 114 125 136 147 158 168 178 187 196 204 211 217 222 225 228 229 229 228 226 223 218 212 206 198 190 180 171 160 150 139 127 116 105 95 84 74 65 57 49 42 37 32 29 27 26 26 27 30 33 38 44 51 59 68 77 87 98 108 119 131 142 153 163 173 183 192 200 208 214 219 224 227 229 229 229 227 224 220 215 209 202 194 185 175 165 155 144 133 121 110 100 89 79 69 61 48 27 51 167 220 50 135 0 0
0 0 0 49 213 190 80 31 26 27 26 26 27 30 33 38 44 51 59 68 77 87 97 108 119 131 142 153 163 173 183 192 200 208 214 219 224 227 229 229 229 227 224 220 215 209 202 194 185 175 165 154 144 132 121 110 99 89 79 69 60 52 45 39 34 30 27 26 26 26 28 32 36 42 48 56 64 73 83 93 104 115 126 137 148 159 169 179 188 197 205 211 217 222 226 228 229 229 228 226 222 217 212 205 197 189 179 169 159 148 137 126 115 104 93 83 73 64 56 39 26 82 207 179 26 0 0 0
0 0 0 26 162 222 122 45 26 26 26 26 28 31 36 41 48 55 63 72 82 92 103 114 125 136 147 158 169 179 188 197 204 211 217 222 226 228 229 229 228 226 222 218 212 205 197 189 180 170 159 149 137 126 115 104 93 83 73 64 56 48 42 36 32 29 26 26 26 27 30 34 39 45 52 60 69 78 88 99 110 121 132 143 154 165 175 184 193 201 209 215 220 224 227 229 229 229 227 224 220 214 208 200 192 183 174 163 153 142 131 119 108 98 87 77 68 59 50 31 35 124 229 115 52 0 0 0
0 0 0 63 90 227 170 72 31 26 26 27 30 34 39 45 51 59 68 78 88 98 109 120 131 142 153 164 174 184 193 201 208 215 220 224 227 229 229 229 227 224 220 215 208 201 193 184 174 164 153 142 131 120 109 98 88 78 68 60 52 45 39 34 30 27 26 26 27 29 32 37 42 49 57 65 74 84 94 105 116 127 138 149 160 171 180 190 198 206 212 218 223 226 228 229 229 228 225 221 217 211 204 196 187 178 168 157 146 135 124 113 102 91 81 71 62 54 42 26 57 173 218 51 128 0 0 0
0 0 0 0 34 191 212 113 46 28 26 28 32 36 42 48 56 64 73 83 93 104 115 126 137 148 159 169 179 189 197 205 212 217 222 226 228 229 229 228 226 222 217 211 204 197 188 179 169 158 147 136 125 114 103 92 82 72 63 55 48 41 36 31 28 26 26 26 28 31 35 40 46 53 61 70 80 90 100 111 122 134 145 156 166 176 186 195 203 210 216 221 225 228 229 229 229 226 223 219 213 207 199 191 182 172 162 151 140 129 117 106 96 85 75 66 58 50 34 29 95 215 169 26 0 0 0 0
0 0 0 0 36 121 229 162 73 36 28 30 34 39 45 52 60 69 78 88 99 110 121 132 143 154 165 175 184 193 201 209 215 220 224 227 229 229 229 227 224 219 214 208 200 192 183 173 163 152 141 130 119 108 97 87 77 67 59 51 44 38 33 30 27 26 26 27 29 33 37 43 50 58 66 75 85 96 107 118 129 140 151 162 172 182 191 199 207 213 219 223 227 229 229 229 228 225 221 216 210 202 194 186 176 166 155 144 133 122 111 100 89 79 70 61 53 43 27 45 146 229 94 68 0 0 0 0
0 0 0 0 110 48 203 209 115 53 33 32 36 42 48 56 64 74 83 94 104 115 127 138 149 160 170 180 189 198 205 212 218 223 226 228 229 229 228 225 222 217 211 204 196 187 178 168 157 146 135 124 113 102 91 81 71 62 54 47 40 35 31 28 26 26 26 28 31 35 40 47 54 62 71 81 91 102 113 124 135 146 157 168 178 187 196 204 211 217 222 225 228 229 229 228 226 223 218 212 205 198 189 180 170 160 149 138 127 115 104 94 83 74 64 56 48 35 27 78 198 199 34 160 0 0 0 0
0 0 0 0 0 28 133 229 166 83 44 35 39 45 52 60 69 79 89 99 110 121 133 144 155 165 175 185 194 202 209 215 221 225 227 229 229 229 227 223 219 214 207 200 191 182 172 162 151 140 129 118 107 96 86 76 66 58 50 43 37 33 29 27 26 26 27 30 33 38 44 51 59 67 77 87 97 108 119 130 142 153 163 174 183 192 201 208 214 220 224 227 229 229 229 227 224 220 215 208 201 193 184 174 164 153 142 131 120 109 98 87 77 68 59 51 43 28 39 129 228 126 39 0 0 0 0 0
0 0 0 0 0 94 54 204 212 127 65 43 42 49 56 65 74 84 94 105 116 127 139 150 160 171 181 190 198 206 213 218 223 226 228 229 229 228 225 221 216 210 203 195 186 177 167 156 145 134 123 112 101 90 80 70 61 53 46 40 35 31 28 26 26 26 28 31 36 41 48 55 64 73 82 93 104 115 126 137 148 159 169 179 189 197 205 212 218 222 226 228 229 229 228 226 222 217 211 204 196 188 178 168 158 147 136 124 113 102 92 81 72 63 54 47 35 26 71 187 212 48 123 0 0 0 0 0
0 0 0 0 0 0 28 129 229 179 100 58 47 53 61 70 79 89 100 111 122 133 145 155 166 176 186 195 203 210 216 221 225 228 229 229 229 226 223 219 213 206 199 190 181 171 161 150 139 128 117 106 95 84 74 65 57 49 42 37 32 29 27 26 26 27 30 34 39 45 52 60 69 78 88 99 110 121 132 143 154 165 175 185 194 202 209 215 220 224 227 229 229 229 227 223 219 214 207 200 191 182 172 162 151 140 129 118 107 96 85 75 66 58 50 42 27 38 123 226 143 30 0 0 0 0 0 0
0 0 0 0 0 0 97 47 193 221 148 85 58 57 65 75 85 95 106 117 128 139 150 161 172 181 191 199 207 213 219 223 227 229 229 229 228 225 221 216 209 202 194 185 176 166 155 144 133 122 110 99 89 79 69 60 52 45 39 34 30 27 26 26 26 29 32 37 42 49 56 65 74 84 94 105 116 127 139 150 161 171 181 190 199 206 213 218 223 226 229 229 229 228 225 221 216 210 203 195 186 176 166 156 145 134 122 111 100 90 79 70 61 53 46 34 26 72 185 216 56 106 0 0 0 0 0 0
0 0 0 0 0 0 0 32 109 224 199 126 79 64 70 80 90 101 112 123 134 145 156 167 177 187 195 203 210 216 221 225 228 229 229 228 226 223 218 212 206 198 189 180 170 160 149 138 126 115 104 93 83 73 64 56 48 42 36 32 28 26 26 26 28 30 34 40 46 53 61 70 80 90 101 112 123 134 145 156 167 177 186 195 203 210 216 221 225 228 229 229 228 226 223 218 212 206 198 190 180 170 160 149 138 127 116 105 94 83 74 64 56 48 40 27 41 128 227 144 28 0 0 0 0 0 0 0
0 0 0 0 0 0 0 120 34 169 229 177 113 80 75 85 96 107 118 129 140 151 162 173 182 191 200 207 214 219 224 227 229 229 229 227 224 220 215 209 201 193 184 175 164 154 143 131 120 109 98 88 77 68 59 51 44 38 33 30 27 26 26 27 29 33 37 43 50 58 66 76 86 96 107 118 129 140 152 162 173 182 192 200 207 214 219 224 227 229 229 229 227 224 220 215 209 201 193 184 174 164 153 142 131 120 109 98 87 77 68 59 51 44 32 28 80 192 211 52 109 0 0 0 0 0 0 0
0 0 0 0 0 0 0 0 49 76 207 220 159 107 86 91 102 113 124 135 146 157 168 178 187 196 204 211 217 222 225 228 229 229 228 226 222 217 212 205 197 188 179 169 158 147 136 125 114 103 92 82 72 63 55 47 41 35 31 28 26 26 26 28 31 35 41 47 54 63 72 81 92 102 113 125 136 147 158 168 178 188 197 204 211 217 222 226 228 229 229 228 226 222 217 211 204 196 188 178 168 158 147 136 124 113 102 92 81 72 62 54 47 37 26 49 143 229 129 33 0 0 0 0 0 0 0 0
0 0 0 0 0 0 0 0 162 26 126 225 207 149 109 98 108 119 130 141 152 163 173 183 192 201 208 214 220 224 227 229 229 229 227 224 220 214 208 200 192 183 173 163 152 141 130 119 108 97 86 76 67 58 50 43 38 33 29 27 26 26 27 30 33 38 44 51 59 68 77 87 98 109 120 131 142 153 164 174 184 193 201 209 215 220 224 227 229 229 229 227 224 219 214 207 200 191 182 172 162 151 140 129 118 107 96 85 75 66 57 50 42 29 32 97 207 196 38 131 0 0 0 0 0 0 0 0
0 0 0 0 0 0 0 0 0 92 39 167 229 196 144 115 114 125 136 147 158 169 179 188 197 205 212 218 222 226 228 229 229 228 225 222 217 211 204 196 187 178 168 157 146 135 124 112 101 91 80 71 62 53 46 40 35 31 28 26 26 26 28 32 36 41 48 56 64 73 83 93 104 115 127 138 149 160 170 180 190 198 206 212 218 223 226 228 229 229 228 225 221 216 210 203 195 186 176 166 156 145 133 122 111 100 89 79 69 61 52 45 34 26 64 168 227 98 49 0 0 0 0 0 0 0 0 0
0 0 0 0 0 0 0 0 0 212 45 70 195 228 189 145 126 131 142 154 164 175 184 193 201 209 215 220 224 227 229 229 229 227 223 219 214 207 199 191 182 172 162 151 140 128 117 106 95 85 75 65 57 49 42 37 32 29 27 26 26 27 30 34 39 45 52 60 69 79 89 100 111 122 133 144 155 166 176 186 195 203 210 216 221 225 228 229 229 228 226 223 218 213 206 198 190 180 170 160 149 138 126 115 104 93 83 73 64 55 48 39 26 43 127 224 164 26 172 0 0 0 0 0 0 0 0 0
0 0 0 0 0 0 0 0 0 0 164 27 103 211 225 186 151 139 149 160 170 180 189 198 206 212 218 223 226 228 229 229 228 225 221 216 210 203 195 186 176 166 155 144 133 122 111 100 89 79 69 60 52 45 39 34 30 27 26 26 27 29 32 37 42 49 57 66 75 85 95 106 117 129 140 151 162 172 182 191 200 207 214 219 224 227 229 229 229 227 224 220 215 209 201 193 184 174 164 153 142 131 120 108 97 87 77 67 59 51 43 29 32 92 200 209 56 91 0 0 0 0 0 0 0 0 0 0
0 0 0 0 0 0 0 0 0 0 0 114 28 130 219 222 187 160 155 165 176 185 194 202 210 216 221 225 228 229 229 229 226 223 218 213 206 198 190 180 171 160 149 138 127 115 104 94 83 73 64 56 48 41 36 32 28 26 26 26 28 31 35 40 46 54 62 71 81 91 102 113 124 135 146 157 168 178 188 196 204 211 217 222 226 228 229 229 228 226 222 217 211 204 196 188 178 168 157 146 135 124 113 102 91 81 71 62 54 46 33 27 67 168 228 108 38 0 0 0 0 0 0 0 0 0 0 0
0 0 0 0 0 0 0 0 0 0 0 226 76 39 149 223 221 192 171 171 181 190 199 207 213 219 223 227 229 229 229 227 225 220 215 209 202 194 185 175 165 154 143 132 120 109 98 87 77 68 59 51 44 38 33 29 27 26 26 27 29 33 38 44 51 58 67 77 87 97 108 119 131 142 153 164 174 184 193 201 209 215 220 224 227 229 229 229 227 224 219 214 207 199 191 182 172 162 151 140 128 117 106 95 84 75 65 57 49 37 26 49 137 226 159 26 163 0 0 0 0 0 0 0 0 0 0 0
0 0 0 0 0 0 0 0 0 0 0 0 206 52 51 162 225 222 198 183 186 195 203 210 216 221 225 228 229 229 228 226 222 218 212 205 197 188 179 169 158 147 136 125 114 103 92 81 72 63 54 47 40 35 31 28 26 26 26 28 31 36 41 48 55 64 73 83 93 104 115 126 138 149 160 170 180 189 198 206 213 218 223 226 228 229 229 228 225 221 216 210 202 194 185 176 166 155 144 133 121 110 99 88 78 69 60 52 41 27 38 111 213 196 46 101 0 0 0 0 0 0 0 0 0 0 0 0
0 0 0 0 0 0 0 0 0 0 0 0 0 182 38 61 167 225 225 206 195 200 207 214 219 224 227 229 229 229 227 224 220 214 208 201 192 183 173 163 152 141 130 118 107 96 86 76 66 58 50 43 37 32 29 27 26 26 27 30 34 39 45 52 60 69 79 89 99 110 122 133 144 155 166 176 186 195 203 210 216 221 225 228 229 229 228 226 223 218 212 205 198 189 180 170 159 148 137 126 114 103 92 82 72 63 55 44 29 32 90 194 218 79 55 0 0 0 0 0 0 0 0 0 0 0 0 0
0 0 0 0 0 0 0 0 0 0 0 0 0 0 161 32 67 168 223 227 214 207 211 217 222 226 228 229 229 228 225 222 217 211 204 196 187 177 167 157 146 134 123 112 101 90 80 70 61 53 46 39 34 30 27 26 26 26 29 32 37 42 49 57 65 75 85 95 106 117 129 140 151 162 172 182 191 200 207 214 219 224 227 229 229 229 227 224 220 215 208 201 192 183 173 163 152 141 130 119 107 96 86 76 66 58 48 31 28 75 175 228 114 31 0 0 0 0 0 0 0 0 0 0 0 0 0 0
0 0 0 0 0 0 0 0 0 0 0 0 0 0 224 147 30 68 164 220 229 221 216 220 224 227 229 229 229 227 223 219 213 207 199 191 182 172 161 150 139 128 116 105 94 84 74 65 56 48 42 36 32 28 26 26 26 28 31 35 40 46 54 62 71 81 91 102 113 124 135 147 158 168 178 188 197 204 211 217 222 226 228 229 229 228 225 222 217 211 204 196 187 177 167 156 145 134 123 111 100 90 79 70 61 51 33 27 64 159 229 143 26 162 0 0 0 0 0 0 0 0 0 0 0 0 0 0
0 0 0 0 0 0 0 0 0 0 0 0 0 0 0 227 140 29 64 156 214 229 227 224 226 228 229 229 228 225 221 216 210 203 194 185 176 165 155 144 132 121 110 99 88 78 68 59 51 44 38 33 30 27 26 26 27 29 33 38 44 51 58 67 77 87 97 108 120 131 142 153 164 175 184 193 202 209 215 220 225 227 229 229 229 227 223 219 213 206 199 190 181 171 160 149 138 127 116 104 94 83 73 64 53 35 26 57 147 227 165 30 127 0 0 0 0 0 0 0 0 0 0 0 0 0 0 0
0 0 0 0 0 0 0 0 0 0 0 0 0 0 0 0 228 140 31 57 142 204 227 229 228 229 229 228 226 223 218 212 206 198 189 180 170 159 148 137 126 114 103 92 82 72 63 55 47 41 35 31 28 26 26 26 28 31 36 41 48 55 64 73 83 93 104 115 127 138 149 160 171 181 190 199 206 213 219 223 226 229 229 229 227 225 221 215 209 202 193 184 175 164 154 142 131 120 109 98 87 77 67 56 37 26 53 139 224 180 39 99 0 0 0 0 0 0 0 0 0 0 0 0 0 0 0 0
0 0 0 0 0 0 0 0 0 0 0 0 0 0 0 0 0 228 148 36 46 124 189 220 228 229 229 227 224 220 215 209 201 193 184 174 164 153 142 130 119 108 97 86 76 67 58 50 43 37 33 29 27 26 26 27 30 34 39 45 52 60 69 79 89 100 111 122 134 145 156 167 177 186 195 203 210 217 222 225 228 229 229 228 226 222 217 211 204 197 188 178 168 157 146 135 124 113 101 91 80 71 58 37 26 52 135 222 188 47 81 0 0 0 0 0 0 0 0 0 0 0 0 0 0 0 0 0
0 0 0 0 0 0 0 0 0 0 0 0 0 0 0 0 0 0 226 162 45 36 102 170 208 223 227 226 222 217 211 204 196 187 178 168 157 146 135 123 112 101 90 80 70 61 53 46 39 34 30 27 26 26 26 29 32 37 42 49 57 66 75 85 96 107 118 129 141 152 163 173 183 192 200 208 214 220 224 227 229 229 229 227 224 219 214 207 200 191 182 172 161 151 139 128 117 105 95 84 74 59 37 26 53 135 221 191 52 71 0 0 0 0 0 0 0 0 0 0 0 0 0 0 0 0 0 0
0 0 0 0 0 0 0 0 0 0 0 0 0 0 0 0 0 0 0 219 181 61 27 77 144 190 212 220 219 214 207 200 191 182 172 161 151 139 128 117 105 94 84 74 65 56 48 42 36 32 28 26 26 26 28 31 35 40 47 54 62 71 81 92 102 114 125 136 148 159 169 179 189 197 205 212 218 223 226 228 229 229 228 225 221 216 210 202 194 185 176 165 154 143 132 121 109 98 88 77 59 36 26 56 140 223 190 53 68 0 0 0 0 0 0 0 0 0 0 0 0 0 0 0 0 0 0 0
0 0 0 0 0 0 0 0 0 0 0 0 0 0 0 0 0 0 0 0 205 203 87 26 53 113 164 194 207 209 203 195 186 176 166 155 144 132 121 110 99 88 78 68 59 51 44 38 33 29 27 26 26 27 29 33 38 44 51 59 68 77 88 98 109 121 132 143 155 165 176 185 194 202 210 216 221 225 228 229 229 228 226 223 218 212 205 197 189 179 169 158 147 136 125 113 102 91 79 58 34 27 62 149 226 183 48 71 0 0 0 0 0 0 0 0 0 0 0 0 0 0 0 0 0 0 0 0
0 0 0 0 0 0 0 0 0 0 0 0 0 0 0 0 0 0 0 0 0 180 222 123 37 33 79 131 168 188 194 189 180 170 159 148 137 126 114 103 92 82 72 63 54 47 40 35 31 28 26 26 26 28 32 36 42 48 56 64 74 84 94 105 117 128 139 150 161 172 182 191 200 207 214 219 224 227 229 229 229 227 224 220 214 208 200 192 183 173 162 151 140 129 117 106 95 80 55 31 29 73 163 229 170 40 81 0 0 0 0 0 0 0 0 0 0 0 0 0 0 0 0 0 0 0 0 0
0 0 0 0 0 0 0 0 0 0 0 0 0 0 0 0 0 0 0 0 0 0 140 229 165 64 26 48 94 135 161 173 173 163 152 141 130 119 107 96 86 76 66 57 50 43 37 32 29 27 26 26 27 30 34 39 46 53 61 70 80 90 101 112 124 135 146 157 168 178 188 197 205 212 217 222 226 228 229 229 228 225 221 216 210 203 195 186 176 166 155 144 133 121 110 98 77 50 28 34 89 181 229 150 31 99 0 0 0 0 0 0 0 0 0 0 0 0 0 0 0 0 0 0 0 0 0 0
0 0 0 0 0 0 0 0 0 0 0 0 0 0 0 0 0 0 0 0 0 0 0 91 215 206 110 38 28 58 96 127 145 151 146 134 123 112 100 90 79 70 61 52 45 39 34 30 27 26 26 27 29 33 37 43 50 58 67 76 87 97 108 120 131 142 153 164 175 184 194 202 209 215 221 225 228 229 229 229 226 223 218 212 206 198 189 180 170 159 148 137 125 114 97 71 42 26 44 113 201 223 121 26 127 0 0 0 0 0 0 0 0 0 0 0 0 0 0 0 0 0 0 0 0 0 0 0
0 0 0 0 0 0 0 0 0 0 0 0 0 0 0 0 0 0 0 0 0 0 0 0 0 172 229 166 77 30 31 58 88 111 123 124 116 105 94 83 73 64 55 48 41 36 31 28 26 26 26 28 31 35 41 47 55 64 73 83 93 104 115 127 138 149 160 171 181 190 199 207 213 219 223 227 229 229 229 227 224 220 215 208 201 192 183 173 163 152 141 129 115 91 61 34 27 63 143 220 205 86 30 0 0 0 0 0 0 0 0 0 0 0 0 0 0 0 0 0 0 0 0 0 0 0 0 0
0 0 0 0 0 0 0 0 0 0 0 0 0 0 0 0 0 0 0 0 0 0 0 0 0 0 105 215 215 138 62 28 30 50 72 89 97 96 87 77 67 58 50 43 38 33 29 27 26 26 27 30 34 39 45 52 60 69 79 89 100 111 123 134 145 157 167 178 187 196 204 211 217 222 226 228 229 229 228 225 222 217 210 203 195 186 177 166 155 144 131 109 80 48 27 36 92 179 229 171 50 54 0 0 0 0 0 0 0 0 0 0 0 0 0 0 0 0 0 0 0 0 0 0 0 0 0 0
0 0 0 0 0 0 0 0 0 0 0 0 0 0 0 0 0 0 0 0 0 0 0 0 0 0 0 43 155 228 201 125 61 30 27 39 54 65 70 69 62 53 46 40 34 30 27 26 26 27 29 32 37 43 50 57 66 76 86 96 107 119 130 141 153 164 174 184 193 201 209 215 220 225 227 229 229 229 226 223 218 213 206 198 189 180 170 159 146 125 96 63 34 27 59 134 212 219 120 27 101 0 0 0 0 0 0 0 0 0 0 0 0 0 0 0 0 0 0 0 0 0 0 0 0 0 0 0
0 0 0 0 0 0 0 0 0 0 0 0 0 0 0 0 0 0 0 0 0 0 0 0 0 0 0 0 0 72 181 229 197 129 69 36 26 29 36 43 47 46 42 36 32 28 26 26 26 28 31 35 40 47 54 63 72 82 93 103 115 126 138 149 160 170 181 190 199 206 213 219 223 227 229 229 229 227 224 220 215 208 201 192 183 173 159 138 109 75 43 26 41 100 182 229 179 63 36 0 0 0 0 0 0 0 0 0 0 0 0 0 0 0 0 0 0 0 0 0 0 0 0 0 0 0 0 0
0 0 0 0 0 0 0 0 0 0 0 0 0 0 0 0 0 0 0 0 0 0 0 0 0 0 0 0 0 0 26 89 188 229 204 146 90 52 32 26 26 28 30 30 29 27 26 26 27 30 33 38 45 52 60 69 79 89 100 111 122 134 145 156 167 177 187 196 204 211 217 222 226 228 229 229 228 225 222 217 210 203 195 185 169 147 118 84 49 27 33 79 157 222 211 112 27 91 0 0 0 0 0 0 0 0 0 0 0 0 0 0 0 0 0 0 0 0 0 0 0 0 0 0 0 0 0 0
0 0 0 0 0 0 0 0 0 0 0 0 0 0 0 0 0 0 0 0 0 0 0 0 0 0 0 0 0 0 0 0 26 88 180 227 218 174 124 82 54 38 30 27 26 26 26 27 29 32 37 42 49 57 66 75 85 96 107 118 130 141 152 163 174 184 193 201 209 215 220 224 227 229 229 229 226 223 218 213 205 193 175 152 121 86 51 28 31 70 142 212 224 147 44 47 0 0 0 0 0 0 0 0 0 0 0 0 0 0 0 0 0 0 0 0 0 0 0 0 0 0 0 0 0 0 0 0
0 0 0 0 0 0 0 0 0 0 0 0 0 0 0 0 0 0 0 0 0 0 0 0 0 0 0 0 0 0 0 0 0 0 26 71 155 215 229 207 169 130 97 73 57 47 42 39 39 40 43 48 54 63 72 82 92 103 114 126 137 149 160 170 180 190 199 206 213 219 223 227 229 229 229 227 224 218 208 195 175 149 116 81 48 27 32 72 140 208 227 165 62 31 0 0 0 0 0 0 0 0 0 0 0 0 0 0 0 0 0 0 0 0 0 0 0 0 0 0 0 0 0 0 0 0 0 0
0 0 0 0 0 0 0 0 0 0 0 0 0 0 0 0 0 0 0 0 0 0 0 0 0 0 0 0 0 0 0 0 0 0 0 0 29 44 111 180 221 229 214 187 159 133 112 97 86 80 76 76 77 81 87 94 102 112 123 134 145 156 167 177 187 196 204 211 217 222 226 229 229 228 224 217 205 188 164 135 101 67 38 26 39 84 151 213 226 166 68 27 0 0 0 0 0 0 0 0 0 0 0 0 0 0 0 0 0 0 0 0 0 0 0 0 0 0 0 0 0 0 0 0 0 0 0 0
0 0 0 0 0 0 0 0 0 0 0 0 0 0 0 0 0 0 0 0 0 0 0 0 0 0 0 0 0 0 0 0 0 0 0 0 0 0 54 26 57 116 173 212 228 227 217 201 185 170 158 150 144 141 140 142 145 150 157 164 172 180 188 197 205 212 219 224 228 229 229 225 218 206 189 167 139 107 74 45 27 30 58 112 177 224 219 151 59 28 0 0 0 0 0 0 0 0 0 0 0 0 0 0 0 0 0 0 0 0 0 0 0 0 0 0 0 0 0 0 0 0 0 0 0 0 0 0
0 0 0 0 0 0 0 0 0 0 0 0 0 0 0 0 0 0 0 0 0 0 0 0 0 0 0 0 0 0 0 0 0 0 0 0 0 0 0 0 116 48 26 45 88 136 176 204 221 228 229 227 223 219 216 214 213 213 215 217 219 222 225 228 229 229 228 224 217 206 192 173 150 123 93 65 40 27 29 54 99 158 210 229 196 116 40 36 0 0 0 0 0 0 0 0 0 0 0 0 0 0 0 0 0 0 0 0 0 0 0 0 0 0 0 0 0 0 0 0 0 0 0 0 0 0 0 0
0 0 0 0 0 0 0 0 0 0 0 0 0 0 0 0 0 0 0 0 0 0 0 0 0 0 0 0 0 0 0 0 0 0 0 0 0 0 0 0 0 0 0 134 71 33 26 42 70 101 130 155 175 189 199 205 210 212 213 212 210 207 202 195 186 175 160 144 124 102 80 58 39 28 27 40 70 114 166 211 229 207 142 65 26 0 0 0 0 0 0 0 0 0 0 0 0 0 0 0 0 0 0 0 0 0 0 0 0 0 0 0 0 0 0 0 0 0 0 0 0 0 0 0 0 0 0 0
0 0 0 0 0 0 0 0 0 0 0 0 0 0 0 0 0 0 0 0 0 0 0 0 0 0 0 0 0 0 0 0 0 0 0 0 0 0 0 0 0 0 0 0 0 0 188 136 88 53 33 26 28 36 46 56 64 71 75 77 76 73 68 61 53 44 36 29 26 28 37 56 84 121 162 201 226 226 193 132 64 26 0 0 0 0 0 0 0 0 0 0 0 0 0 0 0 0 0 0 0 0 0 0 0 0 0 0 0 0 0 0 0 0 0 0 0 0 0 0 0 0 0 0 0 0 0 0
0 0 0 0 0 0 0 0 0 0 0 0 0 0 0 0 0 0 0 0 0 0 0 0 0 0 0 0 0 0 0 0 0 0 0 0 0 0 0 0 0 0 0 0 0 0 0 0 0 0 221 198 170 141 116 96 81 70 63 59 58 60 63 70 80 93 111 132 156 182 205 223 229 219 188 140 83 38 0 0 0 0 0 0 0 0 0 0 0 0 0 0 0 0 0 0 0 0 0 0 0 0 0 0 0 0 0 0 0 0 0 0 0 0 0 0 0 0 0 0 0 0 0 0 0 0 0 0
0 0 0 0 0 0 0 0 0 0 0 0 0 0 0 0 0 0 0 0 0 0 0 0 0 0 0 0 0 0 0 0 0 0 0 0 0 0 0 0 0 0 0 0 0 0 0 0 0 0 0 0 0 0 0 0 223 228 229 229 229 229 229 229 228 224 216 203 182 154 119 81 0 0 0 0 0 0 0 0 0 0 0 0 0 0 0 0 0 0 0 0 0 0 0 0 0 0 0 0 0 0 0 0 0 0 0 0 0 0 0 0 0 0 0 0 0 0 0 0 0 0 0 0 0 0 0 0
